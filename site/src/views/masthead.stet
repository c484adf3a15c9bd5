// The title, in plastic alphabet magnets.
import ../art/lettering { strokes }
import ../story/twist { Twist }

const colors: List<Literal> = ["#ff6b62", "#ffd23f", "#5aa9f5", "#63cc7e", "#ffa23f", "#c192f2"]

pub view Masthead(twist: Twist) {
  <h1>
    <svg viewBox="0 0 202 17" role="img" aria-label="The Refrigerator Door">
      for i, letter in "THE REFRIGERATOR DOOR".bytes key i {
        <g
          class="lettering"
          transform="translate({2.5 + F64(i) * 9.5} 3.3) rotate({i * 7 % 5 * 4 - 8} 3 5)"
        >
          <path d={strokes(letter)} stroke-width="3.6" transform="translate(0 0.3)"/>
          <path d={strokes(letter)} stroke-width="2.3" stroke={colors[i % colors.size]}/>
        </g>
      }
    </svg>
  </h1>
  <p>"You are whatever makes the magnets creep."</p>
  <p class="twist"><b>"{twist.heading()}."</b>" {twist.sentence}"</p>
}
