// The organizer's list of tasters, for chasing the last ballots.
import icons { Icon }
import extra/data_table { DataTable }
import widgets/dialog
import widgets/toasts
import ../../src/cook_offs
import ../../src/organizing
import ../../src/tasters { ListedTaster, Progress }
import ./cook_off_layout { CookOffLayout }

table progress_label(progress: Progress) -> Str {
  :voted       => "Voted"
  :undecided   => "No favorite yet"
  :not_started => "Not started"
  :removed     => "Removed"
}

view TastersScreen(id: Text) at "/cook-offs/{id}/tasters" in CookOffLayout {
  live cook_off = await Server.cook_offs.overview(id)
  live roster = await Server.tasters.list(id)
  live columns = [
    data_table.column("name", "Name"),
    data_table.column("email", "Email"),
    data_table.column("progress", "Ballot", searchable: false),
    data_table.actions_column("Actions", width: 120),
  ]
  live table = data_table.table(@roster, taster => taster.id, @columns, default_sort: "name")

  <dl class="stats">
    for progress in [Progress.voted, :undecided, :not_started] {
      <div>
        <dt>{progress_label(progress)}</dt><dd>"{@roster.count(it => it.progress == progress)}"</dd>
      </div>
    }
  </dl>
  if @cook_off.phase is not :closed { <NewCodeOffer id={id}/> }
  <DataTable table={@table} label="Tasters">
    view cell(taster, field) {
      match field {
        "progress" => <ProgressBadge progress={taster.progress}/>
        "actions" => if @cook_off.phase is not :closed and not taster.is_organizer {
          <RemoveButton id={id} taster={taster}/>
        }
        else => "{@table.cell_text(taster, field)}"
      }
    }
  </DataTable>
}

view NewCodeOffer(id: Text) {
  fn draw_code() {
    detail = "Printed signs and links that you've sent will stop working. Every taster will see the new code, so remove any gatecrashers first."
    if await dialog.confirm(
      "Draw a new code?",
      detail,
      accept: "Replace the code",
      is_destructive: true,
    ) {
      await Server.organizing.draw_code(id)
      toasts.show("There's a new code. Print the signs again.", kind: :success)
    }
  }

  <div class="row">
    <p class="muted">"If the code has got out, remove the gatecrashers and then draw a new one."</p>
    <button class="end" on.click={await draw_code()}>
      <Icon name={icons.refresh_cw}/>"Draw a new code"
    </button>
  </div>
}

view ProgressBadge(progress: Progress) {
  <span
    class="badge"
    class.success={progress is :voted}
    class.warning={progress is :undecided}
    class.danger={progress is :removed}
  >
    {progress_label(progress)}
  </span>
}

view RemoveButton(id: Text, taster: ListedTaster) {
  fn remove() {
    detail = "Any ballot of theirs is thrown away, and the code won't let them back in."
    if await dialog.confirm(
      "Remove {taster.name}?",
      detail,
      accept: "Remove taster",
      is_destructive: true,
    ) {
      await Server.tasters.set_removed(id, taster.id, true)
    }
  }

  if taster.progress is :removed {
    <button
      class="small"
      aria-label="Let {taster.email} back in"
      on.click={await Server.tasters.set_removed(id, taster.id, false)}
    >
      "Let back in"
    </button>
  } else {
    <button class="small" aria-label="Remove {taster.email}" on.click={await remove()}>
      "Remove"
    </button>
  }
}
