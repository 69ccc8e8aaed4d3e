// A probe keeps its stored pictures in the order that they should be sent home, most urgent first.
// It can spare six steps for that in each frame, and new pictures don't wait for it to finish.

import ticksort { Change, Limits, Row, Table }

type Subject = crater | dunes | geyser | moon | ridge | storm

// A picture's key is the minute by which it has to be sent.
type Pictures = Table<Int, Subject>

fn picture(slot: Size, deadline: Int, subject: Subject) -> Change<Int, Subject> {
  :put(Row { slot, key: deadline, value: subject })
}

fn queue_text(pictures: Pictures) -> Text {
  if pictures.rows().is_empty() { return "nothing" }
  pictures.rows().map(row => "{row.value}@{row.key}").join(" ")
}

fn main() {
  limits = Limits { slots: 6, waiting: 2, allowance: 6 }
  Console.print("No round can take more than {limits.worst_case().ticks} ticks.")

  var pictures = Pictures.new(limits, blank: Row { slot: 0, key: 0, value: :crater })
  pictures.submit(picture(0, 40, :crater))
  pictures.submit(picture(1, 15, :storm))
  pictures.submit(picture(2, 90, :dunes))
  pictures.submit(picture(3, 25, :moon))

  // One of these arrives in each frame. One that's refused is kept, and offered again in the next.
  arrivals = [picture(4, 5, :geyser), :remove(2), picture(5, 30, :ridge)]
  var accepted = 0
  while accepted < arrivals.size or pictures.is_round_due() or pictures.progress.is_running {
    if pictures.is_round_due() {
      announced = pictures.start()
      Console.print("A round starts: at most {announced.steps} steps in {announced.ticks} ticks.")
    }

    if arrivals.get(accepted) is some(change) {
      {
        pictures.submit(change)
        accepted += 1
      } catch refusal {
        Console.print("  The change to slot {change.slot()} is refused: {refusal}.")
      }
    }

    _ = pictures.tick()
    percent = "{pictures.progress.percent()}".pad_start(3)
    Console.print("  {percent}%  the radio sees {queue_text(pictures)}")
  }
}
