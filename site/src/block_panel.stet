// One block, beside the map. A warden also gets the controls that change it.
import calls
import editing { Draft }
import icons { Icon }
import locale
import widgets/dialog
import widgets/toasts
import ../../share/grid
import ../../src/blocks { MapBlock, MapLink, SettlementMap }
import ./layout { Field }
import ./settlement
import ./sketch_map { ClusterName }

pub view BlockPanel(map: SettlementMap, block: MapBlock, may_edit: Bool, on.move, on.close) {
  live neighbours = settlement.neighbours(map, block.id)
  live decision = calls.deciding_on(@neighbours)
  var is_renaming = false

  fn remove() {
    detail = "Its links go too, which may split its cluster."
    if await dialog.confirm(
      "Remove {block.name}?",
      detail: detail,
      accept: "Remove",
      is_destructive: true,
    ) {
      await Server.blocks.remove(block.id, @decision.seen)
    }
  }

  fn mark_surveyed() {
    question = "Are all the links of {block.name} recorded?"
    detail = "Households can then live there, and be offered hosts in any other cluster. This can't be undone."
    if await dialog.confirm(question, detail: detail, accept: "Yes, it's surveyed") {
      await Server.blocks.mark_surveyed(block.id, @decision.seen)
    }
  }

  <aside class="card stack" aria-label="The chosen block">
    <div class="row">
      <hgroup><h2>{block.name}</h2><p><ClusterName map={map} cluster={block.cluster}/></p></hgroup>
      <button class="icon ghost end" aria-label="Close" on.click={on.close()}>
        <Icon name={icons.x}/>
      </button>
    </div>
    if not block.is_surveyed {
      <p class="alert warning">
        "Nobody can register here or move here until a warden has recorded all its links, and marked it as surveyed."
      </p>
    }
    <h3>"Adjoins"</h3>
    if @neighbours.is_empty() {
      <p class="muted">"No other block is recorded as touching it."</p>
    }
    <ul class="list neighbours">
      for link in map.links key (link.first, link.second) {
        other = settlement.far_end(link, block.id) else continue
        <LinkRow link={link} name={settlement.block_name(map, other)} may_edit={may_edit}/>
      }
    </ul>
    if may_edit {
      <LinkForm map={map} block={block}/>
      if not block.is_surveyed {
        <button on.click={await mark_surveyed()}>
          <Icon name={icons.check}/>"Mark as surveyed"
        </button>
      }
      <a href="/map/{block.id}/roll-call">"Who would go where if a fire started here?"</a>
      <div class="row">
        <button class="small" on.click={@is_renaming = true}>"Rename"</button>
        <button class="small" on.click={on.move()}>"Move"</button>
        <button class="small ghost end" on.click={await remove()}>"Remove block"</button>
      </div>
    }
    if @is_renaming {
      <RenameDialog block={block} on.close={@is_renaming = false}/>
    }
  </aside>
}

view LinkRow(link: MapLink, name: Str, may_edit: Bool) {
  fn unlink() {
    question = "Is there a road or open ground between them?"
    detail = "Without this link, the blocks may be offered as hosts to each other."
    if await dialog.confirm(
      question,
      detail: detail,
      accept: "Remove the link",
      is_destructive: true,
    ) {
      await Server.blocks.unlink(link.first, link.second)
    }
  }

  <li>
    <div>
      <span>{name}</span>
      <small>"Recorded by {link.warden}, {locale.moment_date(link.recorded_at)}"</small>
    </div>
    if may_edit {
      <button class="small ghost" aria-label="Unlink {name}" on.click={await unlink()}>
        "Unlink"
      </button>
    }
  </li>
}

// The nearest blocks are offered first, since those are the likeliest to touch.
view LinkForm(map: SettlementMap, block: MapBlock) {
  live linked = settlement.neighbours(map, block.id)
  live others = map.blocks
    .filter(other => other.id != block.id and not @linked.has(other.id))
    .sorted_by(other => grid.distance_squared(block.square, other.square))

  fn link(other: Int) {
    flagged = await Server.blocks.link(block.id, other)
    if flagged == 0 {
      toasts.show("The link is recorded. No arrangement is affected.", kind: :success)
    } else {
      affected = flagged.with_noun("arrangement needs", "arrangements need")
      toasts.show(
        "That joins two clusters, so {affected} another look.",
        kind: :warning,
        duration: 0s,
      )
    }
  }

  if not @others.is_empty() {
    <form
      on.submit={
        await link(form)
        form.reset()
      }
    >
      <label>
        "Which other block does it touch?"
        <select name="other" required>
          <option value="">"Choose a block"</option>
          for other in @others { <option value={other.id}>{other.name}</option> }
        </select>
      </label>
      <small class="muted">"Link them if there's no road or open ground between."</small>
      <button class="primary"><Icon name={icons.link}/>"Record the link"</button>
    </form>
  }
}

view RenameDialog(block: MapBlock, on.close) {
  var draft = Draft.of(block.name)

  <dialog.Dialog aria-label="Rename the block" on.close={on.close()}>
    <form
      edits={edit @draft}
      key={block.id}
      on.submit={
        await Server.blocks.rename(block.id, form)
        on.close()
      }
    >
      <h2>"Rename {block.name}"</h2>
      <Field label="Name" value={edit @draft} required autofocus/>
      <footer>
        <button type="button" on.click={on.close()}>"Cancel"</button>
        <button class="primary">"Save"</button>
      </footer>
    </form>
  </dialog.Dialog>
}
