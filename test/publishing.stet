// A change to the store is refused after 1 s of work, unless its route has a time limit of its own.
// Publishing judges its staged builds inside that change, so this fails if that limit is removed.
// A fixed input would stop showing that once the code or the machine got faster, so this one grows
// until publishing is slow.
import web
import ./support/api { Draft, afresh, announce, create, id, publish, record, ship, verify }
import ./support/distribution { build, for_stable, names, states, version_of_each }
import ./support/timing { time_of }

// Other scripts run beside this one, so it takes this long to be sure of 1 s of work.
const slow = 3s

const max_rounds = 12
const images_per_round = 100
const advisories_per_round = 2_000

// Each build of an image imports 4,000 parts afresh, and they all hold one flawed library.
fn publish_until_slow(_public: web.Client, staff: web.Client) {
  parts = names("p", 4_000)
  record(staff, [build("lib", 0), build("other", 0)])
  record(staff, parts.map(part => build(part, 0, [id("lib", 0)])))
  copies = version_of_each(parts, 0)
  for round in 0..max_rounds {
    first = round * images_per_round
    images = List.filled_by(images_per_round, n => build("image", first + n, copies))
    ship(staff, images[..images.size - 1], batch_size: 5)
    for _ in 0..advisories_per_round {
      _ = announce(staff, Draft { introduced: [id("lib", 0)], fixed: [] })
    }

    newest = images[images.size - 1]
    record(staff, [newest])
    staged = for_stable([newest.id()])
    draft = create(staff, Draft { introduced: [id("other", 0)], fixed: [], staged })
    took = time_of(() => _ = publish(staff, draft))
    Console.print("  publishing: {took.ms()} ms")
    if took >= slow {
      return verify(states(staff, draft) == ["released"], "the staged image is released")
    }
  }

  panic("publishing is now too quick to need its time limit here, so give it more to judge")
}

fn main() { afresh("slow publishing", publish_until_slow) }
