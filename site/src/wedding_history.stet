// The latest things to have happened in a wedding.
import widgets/relative_time { RelativeTime }
import ../../src/history { Line }

pub view WeddingHistory(lines: List<Line>) {
  if not lines.is_empty() {
    <section class="stack screen-only">
      <h2>"What has happened"</h2>
      <ol class="timeline">
        for i, line in lines key i {
          <li>
            <span>{line.text}</span> <small><RelativeTime at={line.at} is_past={true}/></small>
          </li>
        }
      </ol>
    </section>
  }
}
