// The ways back to an own puzzle: its link, and the list of those that this browser has opened.
import browser
import icons { Icon }
import widgets/toasts
import ./hopscotch { address_of }
import ./play
import ./saving
import ./wording { isolated }

action copy_link() {
  skip if running

  if await Clipboard.write("{window.origin}{window.location.pathname}{address_of(play.level.id)}") {
    toasts.show("Link copied.", kind: :success, duration: 3s)
  } else {
    toasts.show("This browser wouldn’t copy it. Copy the page’s address instead.", kind: :error)
  }
}

pub view CopyLink() {
  <button class="small copy" on.click={copy_link()}><Icon name={icons.link}/>"Copy link"</button>
}

// The names are there to tell apart two puzzles that have one title.
pub view Shelf(on.choose) {
  live puzzles = saving.own_puzzles()

  if not @puzzles.is_empty() {
    <section class="shelf" aria-label="Your puzzles">
      <h3>"Your puzzles"</h3>
      <ul>
        for index, entries in @puzzles key index {
          <li>
            <div>
              <a href={address_of(:own(entries))} dir="auto" on.click={on.choose()}>
                {entries.title}
              </a>
              " "
              <small>{entries.names.map(name => isolated(name)).join(", ")}</small>
            </div>
            if saving.is_solved(:own(entries)) { " "<span class="badge success">"Solved"</span> }
          </li>
        }
      </ul>
    </section>
  }
}
