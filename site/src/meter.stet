// The meter of lost detail, and each fact's part in it.
import ./detail { Share, percent }
import ./facts { Fact }
import ./huddles { Lens }
import ./puzzle { Outcome }

// It's drawn as a scarf that grows longer as more is covered up.
pub view Meter(lost: Share, to_beat: Share? = none) {
  <div class="meter">
    <span id="meter-label">"Detail lost"</span>
    <div class="track" role="meter" aria-labelledby="meter-label" aria-valuenow={F64(lost) / 10.0}>
      <div class="scarf" style.width="{F64(lost) / 10.0}%"></div>
      if to_beat is some(mark) {
        <div class="mark" style.left="{F64(mark) / 10.0}%"><small>"the page"</small></div>
      }
    </div>
    <strong>{percent(lost)}</strong>
  </div>
}

// A box for one fact, headed by how much of that fact's own detail is lost.
pub view FactCard(fact: Fact, outcome: Outcome, children: view()) {
  live lost = detail.lost(outcome.people, Lens { ..outcome.lens, visible: [fact] })

  <div class="fact-card fact-{fact.name}" role="group" aria-label="{fact.title} groups">
    <h3>{fact.title} <small>"{percent(@lost)} lost"</small></h3>
    children()
  </div>
}
