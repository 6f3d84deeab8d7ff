// A week as a school prints it, with a row for each day and a column for each period.
import ../../share/school_time { Bells }
import ../../share/wording { bell_text }

// `day` draws a row's heading, given its weekday, and `cell` is given a weekday and a period.
pub view PeriodGrid(label: Str, bells: Bells, day: view(Int), cell: view(Int, Int)) {
  <table class="period-grid" aria-label={label}>
    <thead>
      <tr>
        <td></td>
        for i, bell in bells key i {
          <th scope="col">"Period {i + 1}" <small>{bell_text(bell)}</small></th>
        }
      </tr>
    </thead>
    <tbody>
      for weekday in 1..=6 {
        <tr>
          <th scope="row">day(weekday)</th>
          for period in 1..=bells.size {
            <td data-period="{period}">cell(weekday, period)</td>
          }
        </tr>
      }
    </tbody>
  </table>
}
