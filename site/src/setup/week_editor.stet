// A class's weekly periods. The principal picks a subject, and then presses the periods that it
// has.
import calls
import ../../../share/school_time { Bells }
import ../../../share/wording { short_weekday, weekday_name }
import ../../../src/subjects { SubjectLabel }
import ../../../src/weekly { Cell, Elsewhere, Grid }
import ../cancelling { confirm_proposal }
import ../period_grid { PeriodGrid }
import ../subject_color { hue }

pub view WeekEditor(grid: Grid, bells: Bells, subjects: List<SubjectLabel>, picked: SubjectLabel) {
  <PeriodGrid label="Weekly periods" bells={bells}>
    view day(weekday) { {short_weekday(weekday)} }
    view cell(weekday, period) {
      found =
        grid.cells.first_where(it => it.weekday == weekday and it.period == period) else return
      <CellButton
        cell={found}
        holder={subjects.first_where(it => it.id == found.subject_id)}
        picked={picked}
        elsewhere={grid.elsewhere.first_where(it => {
          it.teacher_id == picked.teacher_id and it.weekday == weekday and it.period == period
        })}
      />
    }
  </PeriodGrid>
}

// Pressing a period that the picked subject already has clears it.
view CellButton(cell: Cell, holder: SubjectLabel?, picked: SubjectLabel, elsewhere: Elsewhere?) {
  live decision = calls.deciding_on(cell)
  live is_picked = cell.subject_id == picked.id

  <button
    class="plain period"
    class.free={holder is none}
    class.tinted={holder is not none}
    style.--hue="{hue(holder?.color else 0)}"
    aria-label="{weekday_name(cell.weekday)}, period {cell.period}: {holder?.name else "free"}"
    aria-pressed={@is_picked}
    disabled={elsewhere is not none}
    on.click={
      subject_id = if @is_picked { none } else { some(picked.id) }
      if await confirm_proposal(:assign(cell, subject_id)) {
        await Server.weekly.assign(@decision.seen, subject_id)
      }
    }
  >
    if holder is some(subject) { <strong>{subject.name}</strong> }
    if elsewhere is some(busy) { <small>"{picked.teacher} has {busy.class_name}"</small> }
  </button>
}
