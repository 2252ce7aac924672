// Small pieces that several screens draw.
import icons { Icon }
import ../../share/phone_numbers
import ./wording

pub view ContactLines(door: Str, phone: Str, needs: Str) {
  <ul class="contact">
    <li><Icon name={icons.door_open}/><span>{door}</span></li>
    if not phone.is_empty() {
      <li><Icon name={icons.phone}/><PhoneLink phone={phone}/></li>
    }
    if not needs.is_blank() { <li><Icon name={icons.info}/><span>{needs}</span></li> }
  </ul>
}

pub view PhoneLink(phone: Str) { <a href="tel:{phone_numbers.dialled(phone)}">{phone}</a> }

pub view NewsTime(at: Moment) { <time datetime="{at}">{wording.news_time(at)}</time> }

// Paper still works when a phone is flat or has been lost.
pub view PrintButton(...button) {
  <button class="no-print" on.click={Window.print()} ...>
    <Icon name={icons.printer}/>"Print"
  </button>
}
