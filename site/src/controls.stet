// The tabs for the chapters, and the controls of the one that's open.
import icons { Icon }
import widgets/tabs
import ./blur_panel { BlurPanel }
import ./catch_panel { CatchPanel }
import ./chapters { Chapter }
import ./class_panel { ClassPanel }
import ./lesson
import ./reveal_panel { RevealPanel }
import ./scene
import ./your_turn_panel { YourTurnPanel }

pub view Controls() {
  <section class="controls" aria-label="Controls">
    <tabs.Tabs
      id="chapters"
      aria-label="Chapters"
      items={Chapter.all}
      selected={scene.chapter}
      on.select={scene.open(value)}
    >
      view label(chapter) { {chapter.title} }
    </tabs.Tabs>
    <tabs.Panel id="chapters" class="panel">
      match scene.chapter {
        :revealing => <RevealPanel/>
        _ if lesson.visible.is_empty() => <NoFacts/>
        :blurring => <BlurPanel outcome={scene.outcome}/>
        :by_hand => <YourTurnPanel/>
        :comparing => <ClassPanel outcome={scene.outcome}/>
        :leaking => <CatchPanel/>
      }
      if not lesson.visible.is_empty() and Chapter.all.get(Int(scene.chapter) + 1) is some(next) {
        <button on.click={scene.open(next)}>
          {next.invitation}<Icon name={icons.arrow_right}/>
        </button>
      }
    </tabs.Panel>
  </section>
}

view NoFacts() {
  <p>"No facts are switched on, so there's nothing to blur yet."</p>
  <button class="primary" on.click={lesson.show_every_fact()}>"Switch on all four"</button>
}
