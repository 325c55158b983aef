// The latest moves, which show a child whose wall changed their pools.
import widgets/relative_time { RelativeTime }
import ../../share/board { Move }
import ../../share/diary { Entry }
import ../../share/words

pub view DiaryList(entries: [Entry]) {
  if entries.is_empty() { <p class="empty">"Nobody has moved a rock yet."</p> }
  <ul class="list diary">
    for entry in entries {
      <li>
        <div>
          <p>"{entry.player} {describe(entry.move)}"</p>
          <p class="row muted">
            <RelativeTime at={entry.at} is_past={true}/>
            for stretch, gain in entry.gains key stretch {
              if gain != 0 {
                <span class="badge" class.success={gain > 0} class.danger={gain < 0}>
                  "{words.stretch_letter(stretch)} {describe_gain(gain)}"
                </span>
              }
            }
            for stretch in entry.granted {
              <span class="badge success">
                "{words.stretch_letter(stretch)}'s wish was granted"
              </span>
            }
            for stretch in entry.spoiled {
              <span class="badge danger">"{words.stretch_letter(stretch)}'s wish was spoiled"</span>
            }
          </p>
        </div>
      </li>
    }
  </ul>
}

fn describe(move: Move) -> Text {
  match (move.from, move.to) {
    (:spot(from), :spot(to)) => "moved a rock from spot {from + 1} to spot {to + 1}"
    (:spot(from), :bucket) => "took a rock from spot {from + 1}"
    (:bucket, :spot(to)) => "put a rock on spot {to + 1}"
    (:bucket, :bucket) => panic("that move is refused")
  }
}

fn describe_gain(gain: Int) -> Text {
  "{if gain > 0 { "gained" } else { "lost" }} {words.homes(gain.abs())}"
}
