// Spells out the groups and bands of each fact that's switched on.
import ./meter { FactCard }
import ./puzzle { Outcome }
import ./wording

pub view Legend(outcome: Outcome) {
  <div class="fact-cards">
    for fact in outcome.lens.visible {
      <FactCard fact={fact} outcome={outcome}>
        <ul class="legend">
          for group in outcome.lens.blur.grouping(fact).groups() {
            <li>{wording.legend(outcome.lens.blur, fact, group)}</li>
          }
        </ul>
      </FactCard>
    }
  </div>
}
