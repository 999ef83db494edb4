// A card for each towel that's still to be counted.
import locale
import ./desk
import ./rules/jar { WaitingTowel }
import ./towel { SmallTowel }

pub view WaitingTowels(towels: [WaitingTowel]) {
  if not towels.is_empty() {
    <ul class="cards towels">
      for i, it in towels key i {
        <li class="card">
          <SmallTowel crop={it.jar.label.variety.crop} sown={it.towel.sown}/>
          <div>
            <h3><a href="#jar-{it.jar.number}">{it.jar.label.variety.name}</a></h3>
            <small class="muted">
              "{it.towel.sown} sown {locale.date(it.day, :month_and_day)}"
            </small>
            <p>
              if it.days_left <= 0 {
                "Ready to count"
              } else {
                "Ready in {it.days_left.with_noun("day", "days")}"
              }
            </p>
          </div>
          <button
            class.primary={it.days_left <= 0}
            aria-label="Count jar {it.jar.number}'s towel"
            on.click={desk.open_on(it.jar.number, :count(it.day, it.towel))}
          >
            "Count"
          </button>
        </li>
      }
    </ul>
  }
}
