import system { FakeDisk }
import server/saved_state
import server/saved_state_disk
import ./studbook { Parents }

with Fs, Disk, FileInfo, FileControl = FakeDisk.new()

type Stop = before_saving | after_saving | after_the_old_ring_is_back

test "a rename that was saved before memory ran out isn't called refused" {
  stop = each(Stop.all)
  with saved_state.Store = saved_state_disk.open_in(database, "data") {
    save(state => state.studbook.publish("jan", "A", Parents {}))
    attempt = {
      refuse_if_out_of_memory("A", () => {
        if stop is not :before_saving { save(state => state.studbook.rename("jan", "A", "B")) }
        if stop is :after_the_old_ring_is_back {
          save(state => state.studbook.publish("jan", "A", Parents {}))
        }

        fail error.outcome_unknown("stopped", :no_memory, :store)
      })

      "OK"
    } catch failure {
      if failure is Refusal(refusal) { refusal.name } else { "down" }
    }

    expect attempt == if stop is :before_saving { "no_memory" } else { "down" }
  }
}
