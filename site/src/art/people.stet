// People are drawn from the waist up, in a box that's 100 on each side.
import ../rules/family { Reader }
import ../story/scene { Mood }

pub table Character | skin: Literal | hair: Literal | shirt: Literal {
  dad               | "#f0bd98"     | "#8a5330"     | "#4a94e0"
  mom               | "#c78c5f"     | "#3a2a2c"     | "#ea6a62"
  josie             | "#dca67a"     | "#53342a"     | "#ad7be0"
  pip               | "#e3b088"     | "#7a4527"     | "#4fb56a"
  grandpa           | "#c78c5f"     | "#f4f1ea"     | "#d6a03c"
  rosa              | "#a86f48"     | "#cfc6dd"     | "#e0529c"
  plumber           | "#f2b79b"     | "#c4622d"     | "#3f6796"
  dentist           | "#f5d5b8"     | "#4b4b55"     | "#e3f6f4"
  gerald            | "#f7cfb5"     | "#a8946f"     | "#b9ab84"
  magician          | "#e8b890"     | "#2d2a3e"     | "#5b3f8f"
  chef              | "#e9b088"     | "#3a2a2c"     | "#fffdf7"
  pirate            | "#f7cfb5"     | "#e8554e"     | "#7fb8d8"
}

pub table character_of(reader: Reader) -> Character {
  :dad   => :dad
  :mom   => :mom
  :josie => :josie
  :pip   => :pip
}

pub view Person(who: Character, mood: Mood = :calm, is_on_phone: Bool = false) {
  <Arm who={who} pose={pose_for(mood)}/>
  if not is_on_phone {
    <g transform="translate(100 0) scale(-1 1)"><Arm who={who} pose={pose_for(mood)}/></g>
  }
  <path d="M28 100C27 74 32 62 50 62S73 74 72 100Z" fill={who.shirt}/>
  <path d="M41 62 50 75 59 62Z" fill="#fffdf7"/>
  <g data-who={who.name} transform="translate(50 42)"><Head who={who} mood={mood}/></g>
  if is_on_phone {
    <path d="M72 31q13-2 12 15t-15 22l-5-8 8-5q5-7 3-13l-5-2Z" fill="#27b5b0"/>
    <Arm who={who} pose={:phoning}/>
  }
}

table Pose  | path: Literal        | hand_x: Int | hand_y: Int {
  resting   | "M35 70Q22 78 21 92" | 21          | 94
  cheering  | "M35 71Q17 68 11 50" | 10          | 47
  shrugging | "M35 70Q24 92 11 77" | 9           | 75
  phoning   | "M66 72Q90 84 84 58" | 83          | 54
}

table pose_for(mood: Mood) -> Pose {
  :glad or :shocked => :cheering
  :puzzled          => :shrugging
  else              => :resting
}

view Arm(who: Character, pose: Pose) {
  <path d={pose.path} fill="none" stroke-width="12"/>
  <path d={pose.path} fill="none" stroke-width="8" stroke={who.shirt}/>
  <circle cx={pose.hand_x} cy={pose.hand_y} r="5.5" fill={who.skin}/>
}

// A head is centered on the origin.
pub view Head(who: Character, mood: Mood) {
  <path d={hair_behind(who)} fill={who.hair}/>
  <path d="M-21-3a5 5 0 1 0 0 10M21-3a5 5 0 1 1 0 10" fill={who.skin}/>
  <ellipse rx="22" ry="23" fill={who.skin}/>
  <path d="M-15 7h1M14 7h1" stroke="#f0605a50" stroke-width="7"/>
  <Face mood={mood}/>
  <path d={hair_in_front(who)} fill={who.hair}/>
  <Accessories who={who}/>
}

view Face(mood: Mood) {
  <g fill="none">
    <path d="M1 2q4 4-1 5" stroke-width="1.4"/>
    match mood {
      :glad => {
        <path d="M-12 0q4-6 8 0M5 0q4-6 8 0"/>
        <path d="M-8 11H9Q8 20 .5 20T-8 11Z" fill="#a8343a"/>
      }
      :shocked => {
        <path d="M-8-6a5 5 0 1 0 .1 0M9-6a5 5 0 1 0 .1 0" fill="#fff" stroke-width="1.4"/>
        <ellipse cx="1" cy="16" rx="3.5" ry="4.5" fill="#a8343a"/>
      }
      :calm => <path d="M-6 13q7 7 13 0"/>
      :puzzled => <path d="M-5 16q4-4 6-1t6-2M-12-6h7M5-8q4-4 8 0"/>
      :glum => <path d="M-5 17q6-5 12 0M-13-4l8-3M14-4l-8-3"/>
      :asleep => <path d="M-12-1q4 5 8 0M5-1q4 5 8 0M1 13a2 2 0 1 0 .1 0"/>
    }
    if mood != :glad and mood != :asleep { <path d="M-8-1.5v1M9-1.5v1" stroke-width="3.8"/> }
  </g>
}

table hair_behind(who: Character) -> Str {
  :mom                => "M-20 22C-34 22-35 8-30 3-37-8-28-20-20-21-16-33 16-33 20-21 28-20 37-8 30 3 35 8 34 22 20 22Z"
  :josie              => "M-24-28a10 10 0 1 0 .1 0M24-28a10 10 0 1 0 .1 0"
  :grandpa or :gerald => "M-20 2C-33-2-29-19-15-16H15C29-19 33-2 20 2Z"
  :rosa               => "M-22 8C-36-12-22-40 0-40S36-12 22 8Z"
  else                => ""
}

table hair_in_front(who: Character) -> Str {
  :dad or :dentist        => "M-22-3C-28-24-8-30 8-27 22-32 26-14 22-3L17-14Q0-10-16-16Z"
  :mom or :josie or :rosa => "M-22-2C-26-32 26-32 22-2Q17-14 2-17-14-14-22-2Z"
  :pip                    => "M-22-5Q-24-20-12-23L-12-30-4-25 1-33 6-25 15-28 14-21Q23-17 22-5L14-14 8-11 1-15-7-11-14-14Z"
  :gerald                 => "M-17-15Q0-27 18-13 0-22-17-15Z"
  :pirate                 => "M-22-7C-22-30 22-30 22-9L33-13 30-3 22-8Q0-14-22-7Z"
  else                    => ""
}

view Accessories(who: Character) {
  if who is :dad | :grandpa | :gerald {
    <path d="M-8-8a7 7 0 1 0 .1 0M9-8a7 7 0 1 0 .1 0M-1-2h3" fill="#fff3" stroke-width="1.5"/>
  }
  if who is :grandpa | :plumber | :magician | :chef {
    <path d="M1 7Q-9 4-13 13-4 15 1 10 6 15 14 13 10 4 1 7Z" fill={who.hair} stroke-width="1.4"/>
  }
  match who {
    :plumber => <path d="M-22-10C-22-32 22-32 22-10H-33Q-31-15-22-15" fill={who.shirt}/>
    :magician => <path d="M-27-14H27V-18H16L18-41H-18L-16-18H-27Z" fill="#3d3654"/>
    :chef => <path
      d="M-18-13V-23C-33-30-19-44-9-36-4-44 6-44 10-36 20-44 33-30 18-23V-13Z"
      fill="#fff"
    />
    :dentist => <circle cx="-6" cy="-18" r="7" fill="#dfe8ee"/>
    :pirate => <path d="M-20-8 21 2M4-2h11q0 8-6 8t-5-8" fill="#2d2a3e"/>
    :gerald => <path d="M-10 23 10 33V23L-10 33Z" fill="#8a5330"/>
    :rosa => <path
      d="M-22 42H14Q24 42 31 33V57Q24 48 14 48H-22ZM-6 42V37M0 42V37M6 42V37"
      fill="#ffd23f"
    />
    else => {}
  }
}

// A face to put among text.
pub view Portrait(reader: Reader, mood: Mood = :calm) {
  <svg class="ink" viewBox="-38 -41 76 76" aria-hidden="true">
    <circle cy="-3" r="38" stroke="none" fill={character_of(reader).shirt}/>
    <Head who={character_of(reader)} mood={mood}/>
  </svg>
}
