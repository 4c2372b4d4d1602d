// The cards that come four to a row: one for each area, or for each verdict.

pub view Tiles(children: view()) { <ul class="tiles">children()</ul> }

// Give it a rating's or a verdict's name as its class, and it takes that color.
pub view Tile(title: Str, headline: Str, icon: view(), children: view(), ...li) {
  <li class="card tile" ...>
    <div class="head">
      <span class="icon-box">icon()</span>
      <div><h2>{title}</h2><strong class="toned">{headline}</strong></div>
    </div>
    children()
  </li>
}
