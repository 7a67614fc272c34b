// Tells the studio's console of each passage that's finished.
import tasks
import server/saved_state
import ./state { database, State }

const announce_interval = 1s

// Prints a line for each revision of a passage, once all of it is on disk.
pub fn announce_finished() {
  claim before Console.line(line) {
    last saved_state.Database<State>.state returned state and any name: Text {
      state.list.row(name) is some(listing)
        and line == announcement(name, listing.revision)
        and if state.is_valid() { state.stores_all_of(listing.passage) }
    }
  }

  var announced = Set<Int>()
  while tasks.sleep(announce_interval) is :woke {
    state = database.state()
    var finished = Set<Int>()
    for (name, listing) in state.list.all().to_list() {
      if not announced.has(listing.revision) {
        if not state.is_finished(listing.passage) { continue }
        Console.line(announcement(name, listing.revision))
      }

      finished.add(listing.revision)
    }

    announced = finished
  }
}

fn announcement(name: Str, revision: Int) -> LogLine { "finished: {name}, revision {revision}" }
