// The dialog in which a player makes a puzzle of their own.
import icons { Icon }
import router
import widgets/dialog
import ./entries { Entries, Field, Group, fewest_children, most_children, most_wishes }
import ./hopscotch { address_of }
import ./levels { Level }
import ./play
import ./pocket { Refusal }
import ./sharing { Shelf }
import ./verse { Trick }
import ./wording { refusal_text, trick_title }

var is_open = false
var draft = play.level.entries()
live tidy = @draft.tidied()

// Once an entry has been changed, the draft is kept until it's canceled or played.
var is_kept = false

task keep_once_changed {
  run while @is_open

  at_first = @draft
  await until @draft != at_first
  @is_kept = true
}

// Problems aren't pointed out until Play it has been pressed. A refusal is shown for as long as the
// entries are those that were refused.
var has_tried = false
var refused: (Entries, Refusal)? = none

fn open() {
  if not @is_kept {
    @draft = play.level.entries()
    @has_tried = false
    @refused = none
  }

  @is_open = true
}

fn close_and_forget() {
  @is_open = false
  @is_kept = false
}

fn play_it() {
  @has_tried = true
  level = Level.own(@tidy) catch reason {
    match reason {
      Field(field) => Window.focus(id_of(field))
      Refusal(refusal) => @refused = (@tidy, refusal)
    }

    return
  }

  close_and_forget()
  if level.id != play.level.id { router.push(address_of(level.id)) }
}

fn id_of(field: Field) -> HtmlName {
  match field {
    :title => "maker-title"
    :children => "maker-children"
    :name(seat) => "maker-name-{seat + 1}"
    :rhyme => "maker-rhyme"
    :wishes => "maker-wishes"
    :wish(index) => "maker-wish-{index + 1}"
    :watched => "maker-watched"
    :tricks => "maker-tricks"
  }
}

fn problem_at(field: Field) -> Text? {
  if @has_tried { Text(try @tidy.problem_at(field)) } else { none }
}

// A row's focus would be lost with the row, so it goes to the button that adds one.
fn remove_child(seat: Int) {
  @draft.remove_child(seat)
  Window.focus("add-child")
}

fn remove_wish(index: Int) {
  @draft.wishes.remove(index)
  Window.focus("add-wish")
}

fn add_child() {
  @draft.names.push("")
  Window.focus(id_of(:name(@draft.names.size - 1)))
}

fn add_wish() {
  @draft.wishes.push(Group { bond: :friends, seats: [] })
  Window.focus(id_of(:wish(@draft.wishes.size - 1)))
}

pub view MakeYourOwn() {
  <button class="small make" on.click={open()}>"Make your own"</button>
  if @is_open {
    // Unlike a plain Dialog, this isn't closed by a stray click outside it.
    <dialog.AlertDialog class="maker" aria-label="The maker" on.close={@is_open = false}>
      <h2 tabindex="-1" autofocus>"Make your own"</h2>
      <Shelf on.choose={@is_open = false}/>
      <form on.submit={play_it()}>
        <label>"Title" <TextField field={:title} text={edit @draft.title}/></label>
        <Problem field={:title}/>
        <Children/>
        <label>"Rhyme" <TextField field={:rhyme} text={edit @draft.rhyme}/></label>
        <Problem field={:rhyme}/>
        <WishList/>
        <Limits/>
        <footer>
          if @refused is some((entries, refusal)) and entries == @tidy {
            <p class="problem refusal" role="alert">{refusal_text(refusal)}</p>
          }
          <button type="button" on.click={close_and_forget()}>"Cancel"</button>
          <button class="primary">"Play it"</button>
        </footer>
      </form>
    </dialog.AlertDialog>
  }
}

view Children() {
  <Part field={:children} legend="Children, in the circle’s order">
    <small>"The count begins on the first."</small>
    for seat in 0..@draft.names.size {
      <div class="child">
        <TextField field={:name(seat)} text={edit @draft.names[seat]} aria-label="Name {seat + 1}"/>
        <label>
          <input
            type="radio"
            name="smallest"
            aria-label="Child {seat + 1} is the smallest"
            checked={@draft.smallest == seat}
            on.change={@draft.smallest = seat}
          />
          "Smallest"
        </label>
        <Remove
          label="Remove child {seat + 1}"
          disabled={@draft.names.size <= fewest_children}
          on.click={remove_child(seat)}
        />
        <Problem field={:name(seat)}/>
      </div>
    }
    <Add id="add-child" disabled={@draft.names.size >= most_children} on.click={add_child()}>
      "Add a child"
    </Add>
  </Part>
}

view WishList() {
  <Part field={:wishes} legend="Wishes">
    <small>"The smallest child wants to be left as captain, and can have four more wishes."</small>
    for index in 0..@draft.wishes.size {
      <Part field={:wish(index)} legend="Wish {index + 1}" class="group">
        <div class="bond">
          <select aria-label="Kind of wish {index + 1}" value={edit @draft.wishes[index].bond}>
            <option value="friends">"Friends, together"</option>
            <option value="rivals">"Rivals, apart"</option>
          </select>
          <Remove label="Remove wish {index + 1}" on.click={remove_wish(index)}/>
        </div>
        <div class="ticks">
          for seat, name in @tidy.names key seat {
            <Checkbox
              item={seat}
              ticked={edit @draft.wishes[index].seats}
              label={if name.is_empty() { "Child {seat + 1}" } else { name }}
            />
          }
        </div>
      </Part>
    }
    <Add id="add-wish" disabled={@draft.wishes.size >= most_wishes} on.click={add_wish()}>
      "Add a wish"
    </Add>
  </Part>
}

view Limits() {
  <Part field={:watched} legend="Miss Finch watches">
    <div class="ticks">
      for verse in 0..@draft.names.size - 1 {
        <Checkbox item={verse} ticked={edit @draft.watched} label="Verse {verse + 1}"/>
      }
    </div>
  </Part>
  <Part field={:tricks} legend="Tricks that may be used">
    <div class="ticks">
      for trick in Trick.all {
        <Checkbox item={trick} ticked={edit @draft.tricks} label={trick_title(trick)}/>
      }
    </div>
  </Part>
}

view TextField(field: Field, edit text: Text, ...input) {
  <input
    id={id_of(field)}
    dir="auto"
    autocomplete="off"
    value={edit @text}
    aria-invalid={problem_at(field) is not none}
    aria-describedby="{id_of(field)}-problem"
    ...
  />
}

view Part(field: Field, legend: Str, children: view(), ...fieldset) {
  <fieldset id={id_of(field)} tabindex="-1" aria-describedby="{id_of(field)}-problem" ...>
    <legend>{legend}</legend>
    <Problem field={field}/>
    children()
  </fieldset>
}

view Problem(field: Field) {
  if problem_at(field) is some(text) { <p class="problem" id="{id_of(field)}-problem">{text}</p> }
}

view Checkbox<T: Copy + Equal + Owned>(item: T, edit ticked: List<T>, label: Str) {
  <label>
    <input
      type="checkbox"
      checked={@ticked.has(item)}
      on.change={if checked { @ticked.push(item) } else { @ticked.retain(other => other != item) }}
    />
    <bdi>{label}</bdi>
  </label>
}

view Add(children: view(), ...button) {
  <button type="button" class="small add" ...><Icon name={icons.plus}/>children()</button>
}

view Remove(label: Str, ...button) {
  <button type="button" class="ghost icon" aria-label={label} ...><Icon name={icons.x}/></button>
}
