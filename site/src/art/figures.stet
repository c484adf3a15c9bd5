import ../rules/sheets { Paper }
import ../story/scene { Figure, Mood }
import ./people { Person }
import ./things { Drawing }

// Puts a picture that's 100 on each side with the middle of its base at (x, y).
pub view Standing(x: Int, y: Int, size: Int, children: view()) {
  <g class="ink" transform="translate({x} {y}) scale({F64(size) / 100.0}) translate(-50 -100)">
    children()
  </g>
}

pub view FigureArt(figure: Figure, mood: Mood = :calm) {
  <g data-figure={figure.name}>
    match figure {
      :grandpa => <Person who={:grandpa} mood={mood}/>
      :band => <Person who={:rosa} mood={mood}/>
      :plumber => <Person who={:plumber} mood={mood}/>
      :dentist => <Person who={:dentist} mood={mood}/>
      :gerald => <Person who={:gerald} mood={mood}/>
      :magician => <Person who={:magician} mood={mood}/>
      :chef => <Person who={:chef} mood={mood}/>
      :pirate => <Person who={:pirate} mood={mood}/>
      :dog => <Shapes drawing={things.dog("#e0ac69")}/>
      :puppy => <Shapes drawing={things.dog("#e4e0d4")}/>
      :iguana => <Shapes drawing={things.iguana}/>
      :pony => <Shapes drawing={things.pony}/>
      :dragon => <Shapes drawing={things.dragon}/>
      :lemon_cake => <Shapes drawing={things.cake("#ffd94a", "#fff7c4")}/>
      :salt_cake => <Shapes drawing={things.cake("#8f8578", "#dcdcdc")}/>
      :store_cake => <Shapes drawing={things.cake("#fffdf7", "#f27bb0")}/>
      :dragon_cake => <Shapes drawing={things.cake("#52b069", "#ad7be0")}/>
      :kale => <Shapes drawing={things.kale}/>
      :pizza => <Shapes drawing={things.pizza}/>
      :volcano => <Shapes drawing={things.volcano}/>
      :binoculars => <Shapes drawing={things.binoculars("#4f6b5c", "#a9e0f5")}/>
      :tubes => <Shapes drawing={things.binoculars("#d3a873", "#7a5a38")}/>
      :blower => <Shapes drawing={things.blower}/>
      :hobby_horse => <Shapes drawing={things.hobby_horse}/>
      :balloons => <Shapes drawing={things.balloons}/>
      :bulb => <Shapes drawing={things.bulb}/>
      :faucet => <Shapes drawing={things.faucet}/>
      :hay => <Shapes drawing={things.hay}/>
      :tooth => <Shapes drawing={things.tooth}/>
      :bridge => <Shapes drawing={things.bridge}/>
      :piggy_bank => <Shapes drawing={things.piggy_bank}/>
      :portrait => {
        <Shapes drawing={things.picture_frame}/>
        <Standing x={50} y={91} size={80}><Person who={:grandpa}/></Standing>
      }
    }
  </g>
}

pub view Shapes(drawing: Drawing) {
  for i, (outline, color) in drawing key i { <path d={outline} fill={color}/> }
}

pub table picture_on(paper: Paper) -> Figure {
  :birthday or :poster         => :balloons
  :grandpa                     => :grandpa
  :band                        => :band
  :lemon_cake                  => :lemon_cake
  :binoculars                  => :binoculars
  :blower                      => :blower
  :power_bill or :final_notice => :bulb
  :plumber                     => :plumber
  :plumber_bill                => :faucet
  :menu                        => :pizza
  :kale                        => :kale
  :dentist                     => :tooth
  :dragon                      => :dragon
  :iguana                      => :iguana
  :dog                         => :dog
  :pony                        => :pony
  :hay_bill                    => :hay
  :volcano                     => :volcano
  :slide_show                  => :bridge
  :gerald                      => :gerald
  :pirates                     => :pirate
  :magician                    => :magician
}
