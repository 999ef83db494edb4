// A seed library's record of its jars, their sprouting tests, and what has to be regrown.
import icons { Icon }
import site
import widgets/tooltips
import ./jar_page { JarPage }
import ./screens
import ./shelf { Shelf }

const config = site.Config { base: "./" }

view Page() {
  <div class="shell">
    <header>
      <a class="brand" href="#season"><Icon name={icons.sprout}/>"Seed Jars"</a>
    </header>
    <main class="flow">
      match screens.current {
        :shelf => <Shelf/>
        :jar(number) => <JarPage key={number} number={number}/>
      }
    </main>
    <tooltips.Tooltips/>
  </div>
}
