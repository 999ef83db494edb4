// The screen is named after the address's #, so the page works from any folder of any host.
import router

pub type Screen = season | shelf | tests | lending | growers | about | jar(Int)

pub live current = named(router.fragment())

fn named(fragment: Str) -> Screen {
  if fragment.strip_prefix("jar-")?.to_int() is some(number) { return :jar(number) }
  match fragment {
    "shelf" => :shelf
    "tests" => :tests
    "lending" => :lending
    "growers" => :growers
    "about" => :about
    else => :season
  }
}
