// How a hire's pay is worked out, a line at a time.
import ../../share/wording
import ../../src/overview { HireSummary }

pub view Statement(hire: HireSummary) {
  live due = hire.due
  live fee = wording.money(hire.terms.daily_fee)

  <div class="card stack statement">
    <h3>"The guarantee"</h3>
    <dl>
      <Line label="Minimum agreed" figure={wording.days(hire.terms.minimum_days)}/>
      <Line label="Less days lost to faults" figure={wording.days(hire.tally.faults)}/>
      <Line label="Guaranteed" figure={wording.days(@due.guaranteed_days)} is_sum={true}/>
    </dl>
    if hire.tally.canceled > 0 {
      <p class="muted">
        "The railway canceled {wording.days(hire.tally.canceled)}, which doesn't lower the guarantee."
      </p>
    }
    <h3>"The pay"</h3>
    <dl>
      <Line
        label="{wording.days(hire.tally.worked)} worked at {@fee}"
        figure={wording.money(@due.fees)}
      />
      <Line
        label="{wording.days(@due.top_up_days)} of top-up at {@fee}"
        figure={wording.money(@due.top_up)}
      />
      <Line label="Total" figure={wording.money(@due.total)} is_sum={true}/>
    </dl>
    if hire.tally.booked > 0 and @due.top_up_days > 0 {
      <p class="muted">
        "If every booked day runs, the top-up falls to {wording.money(hire.outlook.unused_cost)}, since those days earn fees instead."
      </p>
    }
    for i, earlier in hire.earlier_terms key i {
      <p class="muted">
        "Until {wording.full_date(earlier.replaced_on)}, the terms were {wording.terms(earlier.terms)}."
      </p>
    }
  </div>
}

view Line(label: Str, figure: Str, is_sum: Bool = false) {
  <div class="line" class.sum={is_sum}><dt>{label}</dt><dd>{figure}</dd></div>
}
