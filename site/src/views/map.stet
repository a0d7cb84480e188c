// The player's map. An arrow carries a howl from a friend to the dog that listens to it.
import page
import ../game
import ../huskies { husky, name }
import ../notes
import ../rules/ear { Dog }
import ../stage
import ./portrait { Face }
import ./ring { Point }

// An arrow that's being drawn. It has no tip until the pointer has left the dog it started on.
data Stroke { from: Dog, press: PointerEvent, tip: Point? = none }

// A press that moves by fewer pixels than this is a tap. A browser may give a finger's tap to a dog
// that it only came near, so being off that dog isn't enough to make it a stroke.
const tap_slop = 8.0

fn Stroke.is_home(self, event: PointerEvent) -> Bool {
  moved = (event.client_x - @press.client_x).hypot(event.client_y - @press.client_y)
  moved < tap_slop or dog_under(event) == @from
}

pub view MapDrawing() {
  var stroke: Stroke? = none

  // A drag ends with a click on the dog where it began, which mustn't open that dog's page.
  var has_dragged = false

  fn begin(dog: Dog, event: PointerEvent) {
    @has_dragged = false
    if event.button == 0 and not stage.book.is_confirmed {
      @stroke = Stroke { from: dog, press: event }
    }
  }

  fn follow(event: PointerEvent) {
    current = @stroke else return
    if event.id != current.press.id { return }
    is_home = current.is_home(event)
    @stroke = Stroke { ..current, tip: if is_home { none } else { point_of(event) } }
    if not is_home { @has_dragged = true }
  }

  fn finish(event: PointerEvent) {
    current = @stroke else return
    if event.id != current.press.id { return }
    @stroke = none
    listener = dog_under(event) else return
    if not current.is_home(event) { notes.toggle_friend(listener, current.from) }
  }

  <div
    class="map"
    class.confirmed={stage.book.is_confirmed}
    on.pointermove={follow(event)}
    on.pointerup={finish(event)}
    on.pointercancel={@stroke = none}
  >
    <svg viewBox="0 0 {ring.width} {ring.height}" preserveAspectRatio="none" aria-hidden="true">
      for dog, drawn in stage.book.map key dog {
        for friend in drawn.friends { <Friendship friend={friend} listener={dog}/> }
      }
      if @stroke is some(current) and current.tip is some(tip) {
        <Arrow from={current.from} to={tip} class="arrow pencil"/>
      }
    </svg>
    if @stroke is none and stage.book.map.all(drawn => drawn.friends.is_empty()) {
      <p class="prompt">"Drag from a dog to one that it sets off."</p>
    }
    for dog in game.dogs {
      <Token
        dog={dog}
        on.grab={begin(dog, value)}
        on.click={if event.click_count == 0 or not @has_dragged { notes.study(dog) }}
      />
    }
  </div>
}

fn point_of(event: PointerEvent) -> Point {
  Point { x: event.x * ring.width / event.width, y: event.y * ring.height / event.height }
}

// A dog's name and threshold don't shrink with the map, and on a phone they reach into the next
// dog's part of the ring. So they're measured as they're drawn.
fn dog_under(event: PointerEvent) -> Dog? {
  for dog in game.dogs {
    for part in [".name", ".needs"] {
      box = page.rect(".token[data-dog='{dog}'] {part}") else panic("every dog is on the map")
      (x, y) = (event.client_x - box.x, event.client_y - box.y)
      if 0.0 <= x <= box.width and 0.0 <= y <= box.height { return dog }
    }
  }

  ring.dog_at(point_of(event), game.puzzle.size())
}

fn place(dog: Dog) -> Point { ring.place(dog, game.puzzle.size()) }

view Friendship(friend: Dog, listener: Dog) {
  <Arrow
    from={friend}
    to={place(listener)}
    class="arrow"
    class.studied={listener == notes.subject}
    class.ringing={stage.is_howling(friend)}
    data-link="{name(friend)} to {name(listener)}"
  />
}

view Arrow(from: Dog, to: Point, ...g) {
  live shape = ring.arrow(place(from), to)

  <g ... style.--voice={husky(from).color}>
    <path class="shaft" d={@shape.shaft}/>
    <path class="head" d={@shape.head}/>
  </g>
}

view Token(dog: Dog, on.grab: PointerEvent, ...button) {
  live drawn = stage.book.map[dog]
  live is_contradicted = notes.is_contradicted(dog)

  // With a handler for moves as well, the button follows the pointer beyond its own edge.
  <button
    ...
    class="plain token"
    class.howling={stage.is_howling(dog)}
    class.upper={place(dog).y < ring.height / 3.0}
    class.left={place(dog).x < ring.width / 2.0 - 1.0}
    class.contradicted={@is_contradicted}
    style.--voice={husky(dog).color}
    style.left="{place(dog).x * 100.0 / ring.width}%"
    style.top="{place(dog).y * 100.0 / ring.height}%"
    data-dog={dog}
    aria-label="Study {name(dog)}"
    aria-description={if @is_contradicted { "Your map doesn't fit this dog's clues." }}
    aria-pressed={dog == notes.subject}
    on.pointerdown={on.grab(event)}
    on.pointermove={}
  >
    <Face dog={dog}/>
    <span class="name">{name(dog)}</span>
    <span class="needs">
      if @drawn.friends.is_empty() { "?" } else { "{@drawn.threshold}" }
    </span>
  </button>
}
