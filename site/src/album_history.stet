// The latest changes to an album.
import widgets/relative_time { RelativeTime }
import ../../src/history { Entry }

pub view AlbumHistory(entries: List<Entry>) {
  if not entries.is_empty() {
    <section class="stack screen-only">
      <h2>"How the album has changed"</h2>
      <ol class="timeline">
        for entry in entries {
          <li>
            <span>{entry.text}</span> <small><RelativeTime at={entry.at} is_past={true}/></small>
          </li>
        }
      </ol>
    </section>
  }
}
