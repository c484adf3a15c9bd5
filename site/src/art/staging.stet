// The picture in one panel of the comic. The verb picks the set, the reader stands on the left, and
// whatever the errand is about goes on the right.
import ../rules/reading { Errand }
import ../rules/sheets { Paper, Verb }
import ../story/scene { Scene }
import ./figures { FigureArt, Standing }
import ./people { Person, character_of }
import ./sheet { SheetArt }

pub view Stage(errand: Errand, scene: Scene) {
  verb = errand.note.verb

  <svg class="stage" viewBox="0 0 300 185" aria-hidden="true">
    <rect width="300" height="185" fill={wall_color(verb)}/>
    <Backdrop verb={verb}/>
    <Standing x={80} y={176} size={if errand.reader.age == :adult { 132 } else { 104 }}>
      <Person who={character_of(errand.reader)} mood={scene.mood} is_on_phone={verb == :call}/>
    </Standing>
    if scene.shows is some(figure) {
      <Standing x={222} y={176} size={116}>
        <FigureArt figure={figure} mood={if scene.is_reply { :glad } else { :puzzled }}/>
      </Standing>
    } else {
      <PaperProp verb={verb} paper={errand.paper}/>
    }
    <rect class="ink" x="-5" y="175" width="310" height="15" fill="#c99a6b"/>
  </svg>
}

table wall_color(verb: Verb) -> Literal {
  :call     => "#cfe8f7"
  :toss     => "#e2e8d0"
  :pay      => "#d5efd8"
  :buy      => "#ffe9d2"
  :make     => "#d3eeea"
  :invite   => "#f8d9cc"
  :frame    => "#e8def5"
  :accept   => "#fde0ec"
  :remember => "#ffe49a"
}

view Backdrop(verb: Verb) {
  match verb {
    :call => <path
      d="M175-5 140 70 168 85 138 135 160 142 140 190H305V-5Z"
      fill="#ffeebb"
      stroke="#fff"
      stroke-width="6"
    />
    :remember => <circle
      cx="80"
      cy="105"
      r="150"
      fill="none"
      stroke="#fff6d6"
      stroke-width="300"
      stroke-dasharray="31.4"
    />
    :make => <path
      d="M0 55H300M0 95H300M0 135H300M30 55V185M70 55V185M110 55V185M150 55V185M190 55V185M230 55V185M270 55V185"
      stroke="#fff"
      stroke-width="2"
    />
    :buy => for stripe in 0..10 {
      <path
        d="M{stripe * 30} 0v30a15 15 0 0 0 30 0V0Z"
        fill={if stripe % 2 == 0 { "#f08a80" } else { "#fff" }}
      />
    }
    :accept => <Bunting y={8} flags={10}/>
    :invite => <path
      d="M162 185V70a60 44 0 0 1 120 0V185"
      fill="#fff3cf"
      stroke="#b9805c"
      stroke-width="8"
    />
    :pay => for bill in 0..3 {
      <g
        transform="translate({142 + bill * 9} {150 - bill * 32}) rotate({bill * 35 - 30})"
        stroke="#5d9c68"
        fill="#b5e0b0"
        stroke-width="1.5"
      >
        <path d="M-14-7H14V7H-14ZM0-4a4 4 0 1 1-.1 0"/>
      </g>
    }
    :toss | :frame => <path d="M0 92H300" stroke="#fff6" stroke-width="186" stroke-dasharray="15"/>
  }
}

const flag_colors: List<Literal> = ["#e8554e", "#ffd23f", "#4a94e0", "#52b069"]

// Each flag is 30 wide.
pub view Bunting(y: Int, flags: Size) {
  for flag in 0..flags {
    <path d="M{flag * 30} {y}q15 5 30 0l-15 28Z" fill={flag_colors[flag % flag_colors.size]}/>
  }
}

view PaperProp(verb: Verb, paper: Paper) {
  <g class="ink">
    match verb {
      :toss => {
        <g transform="translate(228 72) rotate(16) scale(0.52)">
          <SheetArt sheet={:paper(paper)}/>
        </g>
        <path d="M150 92q12-16 30-18M156 104q10-12 24-15" fill="none"/>
        <path
          d="M184 134H260L253 176H191ZM179 126H265V134H179ZM203 143l2 25M222 143v25M241 143l-2 25"
          fill="#b4bfc7"
        />
      }
      :frame => <g transform="translate(220 82) scale(0.58)">
        <rect
          x={-14 - paper.stock.width / 2}
          y="-28"
          width={paper.stock.width + 28}
          height={paper.stock.height + 28}
          fill="#d6a03c"
          stroke-width="3"
        />
        <SheetArt sheet={:paper(paper)}/>
      </g>
      else => <g transform="translate(224 78) rotate(6) scale(0.7)">
        <SheetArt sheet={:paper(paper)}/>
      </g>
    }
  </g>
}
