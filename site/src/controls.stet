// The tabs for the chapters, and the controls of the one that's open.
import icons { Icon }
import widgets/tabs
import ./blur_panel { BlurPanel }
import ./catch_panel { CatchPanel }
import ./chapters
import ./class_panel { ClassPanel }
import ./hand_panel { HandPanel }
import ./lesson
import ./reveal_panel { RevealPanel }
import ./scene { Chapter }

pub view Controls() {
  <section class="controls" aria-label="Controls">
    <tabs.Tabs
      id="chapters"
      aria-label="Chapters"
      items={Chapter.all}
      selected={chapters.current}
      on.select={chapters.open(value)}
    >
      view label(chapter) { {chapter.title} }
    </tabs.Tabs>
    <tabs.Panel id="chapters" class="panel">
      match chapters.current {
        :revealing => <RevealPanel/>
        _ if lesson.visible.is_empty() => <NoFacts/>
        :blurring => <BlurPanel outcome={chapters.outcome}/>
        :by_hand => <HandPanel/>
        :comparing => <ClassPanel outcome={chapters.outcome}/>
        :leaking => <CatchPanel/>
      }
      if not lesson.visible.is_empty()
          and Chapter.all.get(Int(chapters.current) + 1) is some(next) {
        <button on.click={chapters.open(next)}>
          {next.invitation}<Icon name={icons.arrow_right}/>
        </button>
      }
    </tabs.Panel>
  </section>
}

view NoFacts() {
  <p>"No facts are switched on, so there's nothing to blur yet."</p>
  <button class="primary" on.click={lesson.show_every_fact()}>"Switch on all four"</button>
}
