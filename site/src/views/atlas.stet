// The dialog in which to choose a cave. Each is shown as the player has left it.
import browser
import icons { Icon }
import ../rules/cave { Cave, CaveNumber }
import ../rules/charts { charted_count }
import ../rules/generator { CaveSize }
import ../rules/ice { last_tick }
import ../rules/sketch { Sketch }
import ../rules/surveys { Surveys }
import ../rules/unfinished { list_caves }
import ../state/game
import ../state/links
import ../state/saves
import ./ids { Place }
import ./modal { Modal }
import ./picture { Picture }

pub view Atlas(on.close) {
  <Modal class="atlas" aria-label="Choose a cave" on.close={on.close()}>
    view heading() {
      <hgroup>
        <h2>"Charted caves"</h2>
        <p>"{saves.progress.count_charted_solved()} of {charted_count} solved"</p>
      </hgroup>
    }
    <ol>
      for number in 1..=charted_count { <Card number={number} on.choose={on.close()}/> }
    </ol>
    <h2>"Uncharted caves"</h2>
    <div class="row">
      for size in CaveSize.all {
        <button
          on.click={
            links.explore(size)
            on.close()
          }
        >
          <Icon name={icons.compass}/>"New {size.name} cave"
        </button>
      }
    </div>
    <Unfinished on.choose={on.close()}/>
  </Modal>
}

view Card(number: CaveNumber, on.choose) {
  live cave = Cave.charted(number)
  live puzzle = @cave.puzzle()
  live sketch = saves.progress.sketch(@cave, @puzzle.surveys)

  <li>
    <a href="?cave={number}" aria-current={if @cave == game.cave { "page" }} on.click={on.choose()}>
      <Thumbnail sketch={@sketch} place={:charted_card(number)} is_lit={@sketch.solves(@puzzle)}/>
      <span>"{number}. {@cave.name()}"</span>
      if saves.progress.has_solved(@cave) {
        <span class="tick" role="img" aria-label="solved">"✓"</span>
      }
    </a>
  </li>
}

view Unfinished(on.choose) {
  live caves = list_caves(saves.progress, saves.answers, :unfinished)
  live doubtful = list_caves(saves.progress, saves.answers, :in_doubt)

  // A cave with a tick is most likely solved, so those can wait.
  task settle_doubts {
    run while not @doubtful.is_empty()

    while @doubtful.min_by(it => saves.progress.has_solved(it)) is some(cave) {
      await saves.recover_answer(cave)
    }
  }

  if not @caves.is_empty() {
    <h3>"Unfinished"</h3>
    <ol class="unfinished">
      for at, cave in @caves key cave.id() {
        <UnfinishedCard cave={cave} at={at} on.choose={on.choose()}/>
      }
    </ol>
  }
  if not @doubtful.is_empty() { <p class="looking">"Looking through older sketches…"</p> }
}

// There may be hundreds of these, so after the first few, only those in view get their pictures.
view UnfinishedCard(cave: Cave, at: Size, on.choose) {
  var is_in_view = false
  live wants_picture = at < 12 or @is_in_view

  fn watch(element: HTMLElement) {
    IntersectionObserver(changes => for it in changes { @is_in_view = it.is_intersecting })
      .observe(element)
  }

  task find_picture {
    run while @wants_picture

    await saves.recover_answer(cave)
  }

  <li on.mount={watch(element)}>
    <a
      href="?cave={cave.id()}"
      aria-current={if cave == game.cave { "page" }}
      on.click={on.choose()}
    >
      if @wants_picture and saves.answers.get(cave) is some(answer) {
        <Thumbnail
          sketch={saves.progress.sketch(cave, Surveys.of(answer))}
          place={:unfinished_card(at)}
        />
      } else {
        <div class="thumbnail"></div>
      }
      <span>{cave.name()}</span>
    </a>
  </li>
}

view Thumbnail(sketch: Sketch, place: Place, is_lit: Bool = false) {
  <div class="thumbnail" style.--columns={sketch.drafts.size}>
    <Picture
      sketch={sketch}
      tick={if is_lit { last_tick } else { 0 }}
      place={place}
      is_lit={is_lit}
    />
  </div>
}
