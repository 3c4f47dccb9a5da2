// Small pieces that several screens draw.
import icons { Icon }
import widgets/dialog
import ../../share/gear { Kind }
import ../../share/words { Stamp }
import ../../src/schedule { Timing }
import ../../src/wording { Wording }

pub view KindIcon(kind: Kind) {
  <span class="kind-icon {kind.name}" title={kind.label}>
    match kind {
      :nets => <Icon name={icons.grid_3x3}/>
      :pots => <Icon name={icons.box}/>
      :electronics => <Icon name={icons.radar}/>
      :other => <Icon name={icons.wrench}/>
    }
  </span>
}

pub view GearName(kind: Kind, serial: Str, children: view()) {
  <span class="gear-name">
    <KindIcon kind={kind}/>
    <span>
      children()
      if not serial.is_blank() { <small class="muted">{serial}</small> }
    </span>
  </span>
}

pub data Share { kind: Kind, value: Int }

// Shows how a total is made up of nets, pots and the rest.
pub view KindBar(shares: List<Share>) {
  live totals = Kind.all
    .map(kind => Share { kind, value: shares.filter(it => it.kind == kind).sum(it => it.value) })
    .filter(total => total.value > 0)

  <div class="kind-bar" aria-hidden="true">
    for total in @totals key total.kind {
      <span class="{total.kind.name}" style.flex-grow="{total.value}"></span>
    }
  </div>
  <ul class="legend">
    for total in @totals key total.kind {
      <li class="{total.kind.name}">
        "{total.kind.label} " <span>{words.kroner(total.value)}</span>
      </li>
    }
  </ul>
}

pub view EntryText(line: Wording, children: view()) {
  <div class="entry" class.corrected={line.corrected_by is not none}>
    <span class="entry-number">"{line.number}"</span>
    <div>
      <strong>{line.title}</strong>
      if line.corrects is some(number) {
        <span class="badge warning">"Replaces entry {number}"</span>
      }
      if line.corrected_by is some(number) { <span class="badge">"See entry {number}"</span> }
      children()
      if not line.details.is_empty() { <small>{line.details}</small> }
      if not line.note.is_blank() { <q>{line.note}</q> }
    </div>
  </div>
}

// A line in the history of the reduction or the deductible.
pub view SettingRow(timing: Timing, made: Stamp, author: Str, children: view()) {
  <li>
    <div>
      children()
      <small>"From {timing.start.text()}. Set {made.text()} by {author}"</small>
    </div>
    match timing.mark {
      some(:to_come) => <span class="badge primary">"Still to come"</span>
      some(:replaced) => <span class="badge">"Replaced"</span>
      none => {}
    }
  </li>
}

// A stray tap outside it doesn't throw away what has been typed.
pub view FormDialog(title: Str, children: view(), on.close) {
  <dialog.AlertDialog class="form-dialog" aria-label={title} on.close={on.close()}>
    <h2>{title}</h2>
    children()
  </dialog.AlertDialog>
}

pub view FormButtons(children: view(), on.cancel) {
  <footer>
    <button type="button" on.click={on.cancel()}>"Cancel"</button>
    <button class="primary">children()</button>
  </footer>
}
