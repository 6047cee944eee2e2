// Small pieces that several screens draw.
import locale
import time
import ../../share/fit { Bin, Part }
import ../../share/wording { mm }

// The reader's own date, which may not be the server's.
pub fn today() -> time.Date {
  now = Clock.now()
  locale.local_date(now) else time.date(now)
}

// A bin's label, in its part's color, which leads to its own screen.
pub view BinTag(part: Part, number: Int, ...a) {
  <a class="tag part-{part.name}" href="/bins/{number}" ...>{fit.bin_label(part, number)}</a>
}

pub view BinTags(outer: Int, inner: Int, ball: Int) {
  <span class="tags">
    <BinTag part={:outer} number={outer}/>
    <BinTag part={:inner} number={inner}/>
    <BinTag part={:ball} number={ball}/>
  </span>
}

// All that someone needs to fetch a bin from the shelf.
pub view BinSummary(bin: Bin) {
  <div class="two-lines">
    <span><BinTag part={bin.part} number={bin.number}/>" {mm(bin.size)} mm"</span>
    <small class="muted">
      "Since {locale.date(bin.since)}"
      if not bin.place.is_blank() { " · {bin.place}" }
    </small>
  </div>
}

pub view Stat(label: Str, figure: Str, note: Str = "") {
  <div>
    <dt>{label}</dt>
    <dd>{figure}</dd>
    if not note.is_empty() { <dd>{note}</dd> }
  </div>
}

// The foot of a dialog's form.
pub view Buttons(accept: Str, on.cancel) {
  <footer>
    <button type="button" on.click={on.cancel()}>"Cancel"</button>
    <button class="primary">{accept}</button>
  </footer>
}
