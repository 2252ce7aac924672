// Small pieces that several screens share.
import icons { Icon }
import widgets/dialog
import ../../share/phone_numbers
import ./wording

pub view ContactLines(door: Str, phone: Str, needs: Str) {
  <ul class="contact">
    <li><Icon name={icons.door_open}/><span>{door}</span></li>
    if not phone.is_empty() {
      <li><Icon name={icons.phone}/><PhoneLink phone={phone}/></li>
    }
    if not needs.is_blank() { <li><Icon name={icons.info}/><span>{needs}</span></li> }
  </ul>
}

pub view PhoneLink(phone: Str) { <a href="tel:{phone_numbers.dialled(phone)}">{phone}</a> }

pub view NewsTime(at: Moment) { <time datetime="{at}">{wording.news_time(at)}</time> }

// Paper still works when a phone is flat or has been lost.
pub view PrintButton(...button) {
  <button class="no-print" on.click={Window.print()} ...>
    <Icon name={icons.printer}/>"Print"
  </button>
}

// Asks before a step that would make this many requests lapse. If there are none, it just goes on.
pub fn agrees_to_lapses(count: Int, question: Text, accept: Text) -> Bool {
  count == 0 or await dialog.confirm(question, detail: wording.lapse_warning(count), accept: accept)
}
