// What's under the lesson: notes for the teacher, and the records.
import icons { Icon }
import storage
import ./records { Records }
import ./scene

pub view Appendix() {
  // A reload scrolls back to where the reader was, so the records have to be there still.
  live remembered = storage.slot("shows-records", false, area: :tab)
  live shows_records = @remembered.value

  <div class="appendix">
    <div class="notes">
      <section>
        <h2>"What a huddle is"</h2>
        <p>
          "People share a huddle exactly when all their visible facts match, so blurring can join huddles but never split one. If every huddle has at least "
          <i>"k"</i>
          " people, researchers call that "
          <i>"k"</i>
          "-anonymity. Despite the name, it doesn't guarantee anonymity."
        </p>
      </section>
      <section>
        <h2>"What the meter counts"</h2>
        <p>
          "Take every pair of people, and count the visible facts in which they differ. The meter is the share of those differences that blurring has hidden. That's why combining two rare pets costs little, and combining dogs with cats costs a lot."
        </p>
      </section>
      <section>
        <h2>"Who these people are"</h2>
        <p>
          "They're all invented. Press a face to follow someone through the lesson. In real life they'd be rows in a table, published without the names."
        </p>
        <button aria-expanded={@shows_records} on.click={@remembered.set(not @shows_records)}>
          <Icon name={icons.table_2}/>
          if @shows_records { "Hide the records" } else { "Show the records" }
        </button>
      </section>
    </div>
    if @shows_records {
      <div class="card stack"><Records outcome={scene.outcome}/></div>
    }
  </div>
}
