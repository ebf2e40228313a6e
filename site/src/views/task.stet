// The card that says what to spell, and how it's going.
import icons { Icon }
import ../bench
import ../rules/progress { prize_for }
import ../rules/story { Scene, scenes }
import ./challenge { Challenge }

pub view SceneCard(scene: Scene, index: Int) {
  live prize = prize_for(scene.puzzle, bench.line)

  <section class="task" aria-label="Your message">
    <p class="eyebrow">"{scene.hour.title} · {index + 1} of {scenes.size}"</p>
    <p class="setting">{scene.setting}</p>
    <Challenge puzzle={scene.puzzle} prize={@prize}>
      if @prize is not :unsolved and index + 1 < scenes.size {
        <button class="primary" on.click={bench.open(index + 1)}>
          "Next message" <Icon name={icons.arrow_right}/>
        </button>
      }
    </Challenge>
  </section>
}

pub view OwnWordsCard() {
  <section class="task" aria-label="Your message">
    <p class="eyebrow">"Your own words"</p>
    <p class="setting">"Say anything you like, and see what Robin makes of it."</p>
  </section>
}
