// A villager, seen from above as they look up at the crumb.
import ../rules/verdict { head_radius }

pub table Villager | title: Str | color: Literal {
  pip              | "Pip"      | "#d8402f"
  bram             | "Bram"     | "#2f72c9"
  tilda            | "Tilda"    | "#8e4bbf"
  moss             | "Moss"     | "#12917c"
  wren             | "Wren"     | "#e0559a"
  odo              | "Odo"      | "#e87a12"
  fern             | "Fern"     | "#3c4a63"
}

pub table Mood | eyes: Str                                       | mouth: Str {
  waiting      | "M-55-30v22M55-30v22"                           | "M-28 58q28 16 56 0"
  worried      | "M-55-22v16M55-22v16M-85-55l45-22M85-55l-45-22" | "M-32 72q32-30 64 0"
  happy        | "M-82-12q27-42 54 0M28-12q27-42 54 0"           | "M-52 42q52 70 104 0z"
  dazed        | "M-78-42l44 44m0-44l-44 44M34-42l44 44m0-44l-44 44" | "M-48 66q16-22 32 0t32 0t32 0"
}

// The hood is exactly the circle that a balance point has to be in.
pub view Figure(villager: Villager, mood: Mood, is_walking: Bool = false) {
  <g class="villager" class.walking={is_walking} data-name={villager.title} data-mood={mood.name}>
    <g class="limbs">
      <ellipse class="boot" cx="-85" cy="235" rx="62" ry="80"/>
      <ellipse class="boot" cx="85" cy="235" rx="62" ry="80"/>
      <path class="arms" d="M-150 60Q-290 40-275-90M150 60Q290 40 275-90" stroke={villager.color}/>
      <circle class="skin" cx="-275" cy="-110" r="54"/>
      <circle class="skin" cx="275" cy="-110" r="54"/>
      <path d="M-110-160Q-20-330 90-310Q60-250 110-160z" fill={villager.color}/>
    </g>
    <circle class="hood" r={head_radius} fill={villager.color}/>
    <circle class="skin" cy="12" r="142"/>
    <circle class="cheek" cx="-92" cy="42" r="26"/>
    <circle class="cheek" cx="92" cy="42" r="26"/>
    <path class="features" d={mood.eyes}/>
    <path class="features" d={mood.mouth}/>
  </g>
}

pub view NameTag(villager: Villager) {
  <text class="name" y="470">{villager.title}</text>
}
