// Weeks that between them show all that there is to see. slow/find_weeks.stet found them, and can
// find others when the story changes.
import ../rules/helpers as doors { slide }
import ../rules/night { Slide }
import ./helpers { idle_nights, perfect_nights }
import ./party { Ending }
import ./twist { Twist }

pub fn winning_nights(twist: Twist) -> List<List<Slide>> {
  match twist {
    :ordinary => perfect_nights()
    :mom_away => [
      [slide(6, 330, 220), slide(4, 430, 180)],
      [slide(18, 230, 540), slide(6, 220, 280), slide(5, 480, 110)],
      [slide(8, 400, 480)],
      [slide(7, 480, 520), slide(5, 320, 230), slide(32, 280, 610)],
      [slide(12, 490, 70)],
      [slide(5, 220, 220), slide(40, 570, 280), slide(26, 450, 250)],
      [slide(44, 340, 150)],
    ]
    :step_stool => [
      [slide(5, 270, 280)],
      [slide(18, 70, 350), slide(16, 360, 200), slide(14, 360, 380)],
      [slide(22, 510, 170), slide(6, 500, 140)],
      [slide(31, 210, 310), slide(7, 130, 560)],
      [slide(41, 300, 330), slide(40, 190, 360)],
      [slide(11, 610, 490)],
      [slide(11, 500, 330)],
    ]
    :fresh_wax => [
      [slide(2, 340, 110), slide(8, 460, 400)],
      [slide(7, 100, 360), slide(15, 420, 540)],
      [slide(22, 590, 570), slide(12, 230, 420)],
      [slide(7, 240, 110), slide(5, 480, 330)],
      [slide(11, 270, 390)],
      [slide(8, 480, 320)],
      [],
    ]
  }
}

pub fn nights_ending_in(ending: Ending) -> List<List<Slide>> {
  match ending {
    :perfect => perfect_nights()
    :forgotten => idle_nights(7)
    :party => [
      [slide(2, 150, 240)],
      [slide(9, 380, 460)],
      [],
      [slide(9, 500, 400)],
      [slide(9, 570, 270)],
      [],
      [],
    ]
    :accident => [[slide(4, 370, 200)], [slide(15, 90, 430)], [], [], [], [], []]
    :dinner => [[slide(10, 400, 440)], [], [], [], [], [], []]
    :no_grandpa => [
      [slide(5, 120, 410), slide(2, 160, 70)],
      [slide(9, 470, 510)],
      [slide(9, 430, 340)],
      [],
      [],
      [],
      [],
    ]
  }
}

pub fn weeks_with_every_scene() -> List<List<List<Slide>>> {
  [
    [
      [slide(8, 240, 620), slide(10, 540, 600)],
      [slide(8, 270, 430), slide(7, 560, 460)],
      [slide(21, 180, 600), slide(8, 260, 520), slide(20, 140, 240)],
      [slide(7, 580, 380), slide(31, 560, 230), slide(30, 230, 340)],
      [slide(28, 80, 550)],
      [slide(30, 70, 420), slide(37, 560, 200)],
      [slide(47, 220, 220), slide(3, 510, 140)],
    ],
    [
      [slide(4, 530, 220), slide(2, 160, 190), slide(5, 100, 350)],
      [slide(13, 530, 290), slide(12, 160, 170), slide(8, 70, 530)],
      [slide(26, 320, 600), slide(5, 140, 380)],
      [slide(5, 150, 440), slide(3, 470, 180)],
      [],
      [slide(30, 340, 20)],
      [],
    ],
    [
      [slide(10, 540, 570), slide(7, 500, 370), slide(4, 390, 120)],
      [slide(17, 300, 450), slide(9, 470, 510)],
      [slide(8, 140, 540), slide(9, 590, 430)],
      [slide(19, 250, 360), slide(31, 170, 280), slide(12, 340, 240)],
      [slide(39, 370, 600), slide(7, 490, 220)],
      [slide(41, 140, 430), slide(13, 350, 170), slide(43, 410, 510)],
      [slide(50, 590, 340)],
    ],
    [
      [slide(7, 610, 490), slide(4, 340, 200), slide(6, 110, 450)],
      [slide(18, 500, 410), slide(19, 320, 570), slide(16, 360, 320)],
      [slide(25, 570, 310), slide(22, 100, 220), slide(13, 290, 400)],
      [slide(25, 420, 240)],
      [slide(32, 510, 320), slide(10, 360, 600), slide(35, 200, 420)],
      [slide(3, 510, 150), slide(13, 340, 560)],
      [slide(23, 500, 290), slide(44, 90, 380)],
    ],
    [
      [slide(6, 170, 350), slide(2, 200, 230), slide(4, 340, 210)],
      [slide(18, 290, 560), slide(0, 160, 90), slide(12, 430, 410)],
      [slide(24, 450, 300)],
      [slide(24, 520, 400), slide(29, 310, 370)],
      [slide(40, 250, 360), slide(8, 100, 510)],
      [slide(42, 110, 430), slide(44, 580, 400)],
      [slide(36, 600, 520)],
    ],
    [
      [slide(10, 520, 590), slide(7, 600, 500), slide(9, 320, 480)],
      [slide(12, 510, 240), slide(3, 530, 110)],
      [slide(8, 220, 580), slide(25, 370, 440), slide(24, 130, 240)],
      [slide(30, 130, 250), slide(8, 250, 600)],
      [slide(21, 420, 310), slide(12, 590, 400), slide(37, 530, 280)],
      [slide(28, 210, 460)],
      [slide(3, 460, 190)],
    ],
    [
      [slide(5, 160, 440), slide(2, 320, 260), slide(0, 150, 110)],
      [slide(13, 140, 390), slide(18, 270, 590), slide(19, 500, 210)],
      [slide(12, 510, 120), slide(25, 200, 300), slide(27, 230, 270)],
      [slide(24, 360, 560), slide(21, 220, 410), slide(29, 180, 160)],
      [slide(14, 440, 70), slide(29, 230, 350), slide(37, 240, 290)],
      [slide(2, 490, 200)],
      [],
    ],
    [
      [slide(10, 570, 590), slide(1, 180, 130)],
      [slide(15, 230, 30), slide(16, 230, 290), slide(17, 210, 690)],
      [slide(8, 290, 450), slide(2, 410, 50)],
      [slide(31, 500, 500)],
      [slide(22, 430, 300), slide(31, 590, 530)],
      [slide(40, 370, 400)],
      [],
    ],
    [
      [slide(10, 540, 600), slide(5, 150, 270), slide(2, 190, 230)],
      [slide(8, 240, 640), slide(15, 70, 320)],
      [slide(7, 560, 490), slide(6, 160, 140)],
      [slide(5, 80, 440), slide(27, 520, 350)],
      [slide(33, 160, 420), slide(10, 530, 430)],
      [slide(10, 530, 280)],
      [slide(36, 410, 340), slide(32, 250, 460)],
    ],
    [
      [slide(0, 130, 230), slide(11, 540, 500), slide(8, 80, 420)],
      [slide(10, 520, 610), slide(19, 190, 30)],
      [slide(25, 590, 200), slide(27, 170, 590)],
      [slide(25, 450, 250), slide(28, 100, 600)],
      [slide(40, 420, 540), slide(8, 100, 510)],
      [slide(36, 400, 360), slide(8, 220, 590)],
      [slide(31, 270, 390)],
    ],
    [
      [slide(2, 270, 280), slide(1, 420, 60)],
      [slide(16, 360, 570), slide(7, 490, 260), slide(17, 320, 230)],
      [slide(21, 500, 570), slide(8, 290, 410), slide(7, 390, 420)],
      [slide(25, 540, 480), slide(27, 470, 450)],
      [slide(26, 320, 380), slide(27, 570, 300)],
      [slide(38, 190, 260)],
      [slide(38, 70, 160), slide(46, 60, 40)],
    ],
    [
      [slide(2, 160, 70)],
      [slide(14, 220, 260), slide(9, 450, 520), slide(8, 90, 320)],
      [slide(23, 510, 350), slide(25, 570, 270)],
      [slide(26, 370, 30), slide(9, 450, 320)],
      [slide(34, 160, 410)],
      [slide(29, 450, 440)],
      [slide(19, 280, 480)],
    ],
    [
      [slide(2, 410, 250), slide(4, 580, 230), slide(3, 570, 110)],
      [slide(0, 160, 100), slide(17, 310, 620), slide(13, 340, 250)],
      [slide(8, 150, 590), slide(13, 290, 380), slide(19, 290, 210)],
      [slide(15, 350, 40), slide(30, 60, 420), slide(28, 610, 530)],
      [slide(19, 140, 100), slide(12, 450, 200), slide(21, 270, 500)],
      [slide(39, 600, 460), slide(23, 450, 570), slide(1, 330, 160)],
      [slide(47, 380, 510)],
    ],
    [
      [slide(2, 140, 220), slide(10, 560, 570), slide(1, 390, 90)],
      [slide(0, 150, 170)],
      [slide(7, 500, 270), slide(8, 290, 540)],
      [slide(26, 610, 360), slide(27, 130, 520), slide(25, 210, 360)],
      [slide(3, 550, 220), slide(21, 240, 430)],
      [slide(0, 220, 320), slide(23, 350, 410)],
      [slide(45, 480, 470)],
    ],
    [
      [slide(10, 550, 610), slide(4, 420, 50), slide(1, 310, 90)],
      [slide(17, 240, 660), slide(12, 550, 230)],
      [slide(20, 290, 570), slide(22, 380, 530), slide(21, 90, 220)],
      [slide(3, 550, 110), slide(24, 330, 390)],
      [slide(37, 160, 430), slide(20, 230, 420)],
      [slide(1, 340, 220)],
      [slide(1, 370, 340)],
    ],
    [
      [slide(7, 500, 360), slide(5, 210, 290), slide(10, 550, 570)],
      [slide(18, 230, 700)],
      [slide(14, 340, 200), slide(9, 400, 560), slide(13, 250, 170)],
      [slide(7, 420, 210), slide(13, 360, 80), slide(28, 110, 300)],
      [slide(9, 260, 430), slide(35, 580, 310)],
      [slide(41, 440, 520)],
      [slide(50, 510, 240)],
    ],
    [
      [slide(10, 480, 440), slide(8, 280, 420), slide(7, 480, 310)],
      [slide(15, 160, 110), slide(3, 600, 200), slide(18, 140, 590)],
      [slide(9, 540, 610)],
      [slide(10, 400, 310)],
      [slide(20, 100, 420), slide(33, 350, 340), slide(3, 580, 320)],
      [slide(35, 160, 230), slide(41, 530, 540)],
      [slide(20, 90, 270)],
    ],
    [[slide(3, 590, 190)], [slide(13, 350, 230)], [slide(13, 480, 350)], [], [], [], []],
    [
      [slide(4, 400, 240)],
      [slide(7, 580, 420), slide(18, 300, 620), slide(8, 200, 560)],
      [slide(18, 380, 620), slide(12, 310, 150)],
      [slide(13, 480, 430), slide(12, 170, 120)],
      [slide(12, 180, 220), slide(7, 580, 300)],
      [slide(7, 570, 170), slide(45, 400, 380), slide(41, 480, 440)],
      [],
    ],
  ]
}
