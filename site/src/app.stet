// A seed library's record of its jars, their sprouting tests, and what has to be regrown.
import icons { Icon }
import site
import widgets/dialog
import widgets/toasts
import widgets/tooltips
import ./about_page { AboutPage }
import ./desk
import ./growers_page { GrowersPage }
import ./jar_page { JarPage }
import ./jobs { JobForm }
import ./lending_page { LendingPage }
import ./library_menu { LibraryMenu }
import ./screens
import ./season_page { SeasonPage }
import ./shelf { Shelf }
import ./store
import ./tests_page { TestsPage }
import ./unreadable { UnreadableWarnings }

const config = site.Config { base: "./" }

var last_screen = screens.current

// A change of the address's # leaves the scroll, the focus and any open form where they were.
task begin_each_screen_afresh {
  restart on screens.current

  left = replace(edit @last_screen, screens.current)
  if left == screens.current { return }
  desk.close()
  await next_draw()
  Window.focus("screen")
  Window.scroll("html", 0, 0)

  // Someone who is working along a long shelf comes back to the jar that they took down.
  if screens.current is :shelf and left is :jar(number) and store.jar_plan(number) is not none {
    Window.focus("shelved-{number}")
  }
}

view Page() {
  <div class="shell">
    <header>
      <a class="brand" href="#season"><Icon name={icons.sprout}/>"Seed Jars"</a>
      <Navigation/>
      <div class="row tools"><UndoButtons/><LibraryMenu/></div>
    </header>
    <main id="screen" class="flow" tabindex="-1">
      <Notice/>
      match screens.current {
        :season => <SeasonPage/>
        :shelf => <Shelf/>
        :tests => <TestsPage/>
        :lending => <LendingPage/>
        :growers => <GrowersPage/>
        :about => <AboutPage/>
        :jar(number) => <JarPage key={number} number={number}/>
      }
    </main>
    if desk.job is some(job) { <JobForm job={job}/> }
    <dialog.ConfirmDialog/>
    <toasts.ToastList/>
    <tooltips.Tooltips/>
  </div>
}

view Navigation() {
  current = screens.current

  <nav>
    <a href="#season" aria-current={if current is :season { "page" }}>
      <Icon name={icons.sun}/>"This season"
    </a>
    <a href="#shelf" aria-current={if current is :shelf | :jar(_) { "page" }}>
      <Icon name={icons.library}/>"Shelf"
    </a>
    <a href="#tests" aria-current={if current is :tests { "page" }}>
      <Icon name={icons.droplets}/>"Tests"
    </a>
    <a href="#lending" aria-current={if current is :lending { "page" }}>
      <Icon name={icons.mail}/>"Lending"
    </a>
    <a href="#growers" aria-current={if current is :growers { "page" }}>
      <Icon name={icons.users}/>"Growers"
    </a>
  </nav>
}

view UndoButtons() {
  <button
    class="ghost icon"
    aria-label="Undo"
    data-tip="Undo"
    disabled={not store.can_undo}
    on.click={if store.undo_change() { toasts.show("The last change is undone.") }}
  >
    <Icon name={icons.undo_2}/>
  </button>
  <button
    class="ghost icon"
    aria-label="Redo"
    data-tip="Redo"
    disabled={not store.can_redo}
    on.click={if store.redo_change() { toasts.show("The change is made again.") }}
  >
    <Icon name={icons.redo_2}/>
  </button>
}

view Notice() {
  <UnreadableWarnings/>
  if store.is_sample {
    <p class="sample-notice">
      "This is a sample library, so try anything. "
      <button class="link" on.click={library_menu.start_afresh()}>"Start your own"</button>
    </p>
  }
  if not store.misdated.is_empty() {
    <div id="misdated" class="alert warning">
      <p>
        "Some harvest years can't be right, so don't rely on these jars' figures until their labels are corrected."
      </p>
      <p class="row">
        for number in store.misdated { <a href="#jar-{number}">"Jar {number}"</a> }
      </p>
    </div>
  }
}
