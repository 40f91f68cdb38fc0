// Draws one colleague. The frame and the name tag show their habit, and the face shows their mood.
import math { pi }
import unicode
import ./layout { Point }
import ./office { Colleague }
import ./storm

table Mood | mouth: Literal           | outlook: Str {
  calm     | "M-7 15q7 6 14 0"        | "Has nothing to answer."
  typing   | "M-7 19q0-8 7-8t7 8z"    | "Is about to reply."
  swamped  | "M-9 17q3-4 6 0t6 0t6 0" | "Has too many to answer."
  resting  | "M-3 17h6"               | "Has just written, and is resting."
}

const skin_tones: List<Literal> = ["#ffdcc2", "#f2bf94", "#d99a6c", "#b87a50", "#f9cfae"]
const hair_colors: List<Literal> = ["#33293a", "#74472a", "#c4622d", "#8d8d9b"]

const haircuts: List<Literal> = [
  "M-27-1C-33-40 33-40 27-1Q22-10 16-18Q-6-6-27-1z",
  "M-27-2C-32-38 32-38 27-2Q24-15 0-16T-27-2zM-9-28a9 8 0 1 1 18 0z",
  "M-31 20C-42-46 42-46 31 20H24Q30-8 0-20Q-30-8-24 20z",
  "M-26-3a9 9 0 0 1 2-17a11 11 0 0 1 16-9a12 12 0 0 1 16 0a11 11 0 0 1 16 9a9 9 0 0 1 2 17Q20-16 0-16T-26-3z",
  "M-27-2Q-31-24-16-29Q4-39 24-31Q22-25 25-20Q29-12 27-2L21-15Q0-20-21-14z",
  "M-27 2Q-31-14-19-21L-22 0zM27 2Q31-14 19-21L22 0z",
  "M-30 14C-40-44 40-44 30 14H26L24-12H-24L-26 14z",
]

fn mood_of(colleague: Colleague) -> Mood {
  if colleague.is_provoked() { return :typing }
  if colleague.is_resting { return :resting }
  if colleague.unread > 0 { :swamped } else { :calm }
}

pub fn introduce(name: Str, colleague: Colleague) -> Text {
  habit = if colleague.habit == :answers_anything { "anything" } else { "exactly one message" }
  "{name} answers {habit}, and has {colleague.unread} unread. {mood_of(colleague).outlook}"
}

pub view Person(name: Str, colleague: Colleague, at: Point, ...g) {
  live mood = mood_of(colleague)
  live is_eager = colleague.habit == :answers_anything

  <g
    class="person {@mood.name}"
    class.eager={@is_eager}
    transform="translate({at.x} {at.y})"
    role="img"
    aria-label={introduce(name, colleague)}
    ...
  >
    if @is_eager {
      <path class="frame" d={starburst}/>
    } else {
      <rect class="frame" x="-42" y="-44" width="84" height="88" rx="22"/>
    }
    <Face name={name} mood={@mood} has_glasses={not @is_eager}/>
    <NameTag name={name} habit={if @is_eager { "any" } else { "=1" }}/>
    if @mood == :typing { <TypingBubble/> }
    if @mood == :resting { <text class="snore" x="-40" y="-40">"zZ"</text> }
    if colleague.unread > 0 {
      <g class="unread" key={colleague.unread}>
        <circle cx="38" cy="-38" r="17"/>
        <text x="38" y="-38">"{colleague.unread}"</text>
      </g>
    }
  </g>
}

// A name always gets the same looks.
view Face(name: Str, mood: Mood, has_glasses: Bool) {
  live looks = storm.staff_number(name) else name.bytes.sum(byte => Int(byte))

  <g class="face">
    <circle r="27" fill={skin_tones[@looks % skin_tones.size]}/>
    <path d={haircuts[@looks % haircuts.size]} fill={hair_colors[@looks % hair_colors.size]}/>
    if has_glasses {
      <path class="glasses" d="M-3 1a8 8 0 1 0 0 .1h6a8 8 0 1 0 0-.1"/>
    }
    if mood == :resting {
      <path class="lids" d="M-15 1q4 4 8 0M7 1q4 4 8 0"/>
    } else {
      <path class="eyes" d="M-11 0v2M11 0v2"/>
    }
    <path class="mouth" d={mood.mouth}/>
  </g>
}

// A tag grows with its name, until it would reach the scissors beside it.
const usual_name_room = 52
const most_name_room = 82

// Roughly how wide a letter is on a tag.
fn width_of(letter: Char) -> Int {
  match letter {
    ' ' | '\'' | '.' | ',' | '!' | 'I' | 'i' | 'j' | 'l' => 5
    '-' | 'f' | 'r' | 't' => 7
    'M' | 'W' | 'm' | 'w' => 15
    _ if unicode.is_upper(letter) => 12
    else => 10 * unicode.char_width(letter)
  }
}

view NameTag(name: Str, habit: Str) {
  // The usual names all fit. Any other is drawn at just this width, so it fits in every font.
  live width = name.char_list().sum(width_of).clamp(5, most_name_room)
  live growth = max(@width - usual_name_room, 0) / 2

  <g transform="translate(0 48)">
    <rect class="tag" x={-52 - @growth} y="-13" width={104 + 2 * @growth} height="26" rx="13"/>
    <text
      class="name"
      x="-19"
      textLength={if storm.staff_number(name) is none { @width }}
      lengthAdjust="spacingAndGlyphs"
    >
      {name}
    </text>
    <g transform="translate({@growth} 0)">
      <path class="habit-tab" d="M10-13H39a13 13 0 0 1 0 26H10z"/>
      <text class="habit" x="30">{habit}</text>
    </g>
  </g>
}

view TypingBubble() {
  <g class="bubble" transform="translate(-38 -44)">
    <path d="M-11-11h22a11 11 0 0 1 5 21l2 8-9-7h-20a11 11 0 0 1 0-22z"/>
    for x in [-10, 0, 10] { <circle cx={x} r="3"/> }
  </g>
}

const starburst = star(12, 54.0, 43.0)

fn star(spikes: Int, outer: F64, inner: F64) -> Text {
  corners = List.filled_by(spikes * 2, corner => {
    radius = if corner % 2 == 0 { outer } else { inner }
    angle = pi * F64(corner) / F64(spikes)
    "{(radius * angle.sin()).to_fixed(1)} {(radius * angle.cos()).to_fixed(1)}"
  })

  "M{corners.join("L")}z"
}
