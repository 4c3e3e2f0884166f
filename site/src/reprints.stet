// The sixty reprints. Their par mornings were found by playing at random, and each one's claims
// were picked from what its morning bore out. reprints.tests checks every rule that they have to
// keep.
import ./book { Claim }
import ./morning { Cue }

pub const reprint_count = 60
pub type ReprintNumber = Int where 1 <= it <= reprint_count

// Each cue is at the start of a minute, since a player can rewind to that.
pub data Reprint { claims: List<Claim>, par_morning: List<Cue> }

pub fn reprint(number: ReprintNumber) -> Reprint { reprints[number - 1] }

pub fn par_of_reprint(number: ReprintNumber) -> Int { 2 + (number - 1) / 15 }

// Ticks, bests and mornings are kept by number, so these must keep their places.
const reprints: List<Reprint> = [
  // 1
  Reprint {
    claims: [:before(:wedding, :unveiling), :before(:arrest, :salute), :before(:salute, :feast)],
    par_morning: [
      Cue(580, :follow(:cake)), Cue(630, :tow), Cue(640, :ride_to(22)), Cue(760, :let_go),
      Cue(1000, :follow(:bishop)), Cue(1060, :ring),
    ],
  },
  // 2
  Reprint {
    claims: [:before(:charter, :ban), :before(:charter, :duel), :before(:feast, :arrest)],
    par_morning: [
      Cue(0, :ride_to(42)), Cue(40, :block), Cue(140, :follow(:captain)), Cue(190, :ring),
    ],
  },
  // 3
  Reprint {
    claims: [:before(:ban, :duel), :before(:wedding, :writ), :before(:salute, :arrest)],
    par_morning: [
      Cue(480, :ride_to(15)), Cue(500, :block), Cue(790, :follow(:captain)), Cue(830, :ring),
    ],
  },
  // 4
  Reprint {
    claims: [:before(:ban, :charter), :before(:unveiling, :writ), :before(:arrest, :wedding)],
    par_morning: [
      Cue(0, :ride_to(138)), Cue(50, :block), Cue(220, :follow(:statue)), Cue(290, :tow),
      Cue(300, :ride_to(4)),
    ],
  },
  // 5
  Reprint {
    claims: [:before(:duel, :ban), :before(:writ, :wedding), :before(:salute, :unveiling)],
    par_morning: [
      Cue(50, :ride_to(345)), Cue(80, :block), Cue(270, :follow(:statue)), Cue(320, :tow),
      Cue(330, :ride_to(10)), Cue(460, :let_go),
    ],
  },
  // 6
  Reprint {
    claims: [
      :before(:ban, :charter), :before(:wedding, :unveiling), :before(:wedding, :writ),
      :before(:writ, :feast),
    ],
    par_morning: [
      Cue(460, :ride_to(102)), Cue(510, :block), Cue(1100, :follow(:messenger)), Cue(1160, :ring),
    ],
  },
  // 7
  Reprint {
    claims: [
      :before(:ban, :duel), :before(:wedding, :unveiling), :before(:unveiling, :writ),
      :before(:unveiling, :salute),
    ],
    par_morning: [
      Cue(360, :ride_to(88)), Cue(410, :block), Cue(1000, :follow(:bride)), Cue(1060, :ring),
    ],
  },
  // 8
  Reprint {
    claims: [
      :before(:charter, :duel), :before(:writ, :unveiling), :before(:arrest, :feast),
      :before(:feast, :salute),
    ],
    par_morning: [
      Cue(240, :follow(:mayor)), Cue(280, :ring), Cue(940, :follow(:statue)), Cue(960, :tow),
      Cue(970, :ride_to(350)),
    ],
  },
  // 9
  Reprint {
    claims: [
      :before(:writ, :wedding), :before(:unveiling, :salute), :before(:salute, :feast),
      :before(:salute, :arrest),
    ],
    par_morning: [
      Cue(90, :ride_to(61)), Cue(150, :block), Cue(320, :follow(:bishop)), Cue(390, :ring),
    ],
  },
  // 10
  Reprint {
    claims: [
      :before(:duel, :ban), :before(:charter, :ban), :before(:unveiling, :wedding),
      :before(:arrest, :salute),
    ],
    par_morning: [
      Cue(0, :ride_to(92)), Cue(50, :block), Cue(780, :follow(:mayor)), Cue(830, :ring),
    ],
  },
  // 11
  Reprint {
    claims: [
      :before(:duel, :ban), :before(:writ, :unveiling), :before(:wedding, :unveiling),
      :before(:feast, :arrest),
    ],
    par_morning: [
      Cue(100, :ride_to(47)), Cue(130, :block), Cue(200, :follow(:bishop)), Cue(250, :ring),
    ],
  },
  // 12
  Reprint {
    claims: [
      :before(:charter, :duel), :before(:unveiling, :wedding), :before(:unveiling, :writ),
      :before(:writ, :feast),
    ],
    par_morning: [
      Cue(10, :follow(:mayor)), Cue(60, :ring), Cue(650, :ride_to(89)), Cue(710, :block),
    ],
  },
  // 13
  Reprint {
    claims: [
      :before(:wedding, :writ), :before(:writ, :unveiling), :before(:writ, :salute),
      :before(:salute, :feast),
    ],
    par_morning: [
      Cue(70, :follow(:statue)), Cue(120, :tow), Cue(130, :ride_to(0)), Cue(240, :let_go),
      Cue(820, :ride_to(101)), Cue(840, :block),
    ],
  },
  // 14
  Reprint {
    claims: [
      :before(:charter, :duel), :before(:duel, :ban), :before(:feast, :writ),
      :before(:writ, :salute),
    ],
    par_morning: [
      Cue(90, :follow(:mayor)), Cue(130, :ring), Cue(140, :ride_to(15)), Cue(180, :block),
    ],
  },
  // 15
  Reprint {
    claims: [
      :before(:charter, :ban), :before(:wedding, :unveiling), :before(:feast, :writ),
      :before(:feast, :salute),
    ],
    par_morning: [
      Cue(10, :follow(:bishop)), Cue(60, :ring), Cue(70, :ride_to(15)), Cue(130, :block),
    ],
  },
  // 16
  Reprint {
    claims: [
      :before(:writ, :charter), :before(:charter, :wedding), :before(:wedding, :arrest),
      :absent(:salute),
    ],
    par_morning: [
      Cue(0, :ride_to(368)), Cue(40, :block), Cue(520, :follow(:cannon)), Cue(550, :tow),
      Cue(560, :ride_to(10)), Cue(690, :let_go), Cue(700, :follow(:messenger)), Cue(740, :ring),
    ],
  },
  // 17
  Reprint {
    claims: [
      :before(:charter, :ban), :before(:unveiling, :writ), :before(:salute, :arrest),
      :before(:arrest, :feast),
    ],
    par_morning: [
      Cue(50, :ride_to(48)), Cue(80, :block), Cue(240, :follow(:cake)), Cue(310, :tow),
      Cue(320, :ride_to(11)), Cue(480, :let_go), Cue(690, :follow(:statue)), Cue(760, :tow),
      Cue(770, :ride_to(350)),
    ],
  },
  // 18
  Reprint {
    claims: [
      :before(:duel, :ban), :before(:unveiling, :wedding), :before(:wedding, :writ),
      :before(:writ, :feast), :before(:feast, :arrest),
    ],
    par_morning: [
      Cue(50, :ride_to(51)), Cue(80, :block), Cue(300, :follow(:bishop)), Cue(360, :ring),
      Cue(890, :follow(:statue)), Cue(950, :tow), Cue(960, :ride_to(350)),
    ],
  },
  // 19
  Reprint {
    claims: [
      :before(:charter, :ban), :before(:unveiling, :writ), :before(:writ, :wedding),
      :before(:feast, :salute), :before(:arrest, :salute),
    ],
    par_morning: [
      Cue(40, :ride_to(344)), Cue(70, :block), Cue(810, :follow(:messenger)), Cue(820, :ring),
      Cue(830, :follow(:statue)), Cue(870, :tow), Cue(880, :ride_to(14)),
    ],
  },
  // 20
  Reprint {
    claims: [
      :before(:duel, :ban), :before(:duel, :charter), :before(:unveiling, :writ),
      :before(:feast, :arrest), :before(:arrest, :salute),
    ],
    par_morning: [
      Cue(0, :ride_to(48)), Cue(30, :block), Cue(300, :follow(:messenger)), Cue(340, :ring),
      Cue(350, :follow(:statue)), Cue(390, :tow), Cue(400, :ride_to(4)),
    ],
  },
  // 21
  Reprint {
    claims: [
      :before(:ban, :duel), :before(:ban, :charter), :before(:wedding, :unveiling),
      :before(:feast, :writ), :before(:writ, :salute),
    ],
    par_morning: [
      Cue(630, :ride_to(10)), Cue(680, :block), Cue(1050, :follow(:captain)), Cue(1100, :ring),
      Cue(1180, :ride_to(145)), Cue(1220, :block),
    ],
  },
  // 22
  Reprint {
    claims: [
      :before(:ban, :duel), :before(:unveiling, :writ), :before(:writ, :wedding),
      :before(:feast, :arrest), :absent(:salute),
    ],
    par_morning: [
      Cue(0, :follow(:statue)), Cue(50, :tow), Cue(60, :ride_to(4)), Cue(460, :ride_to(487)),
      Cue(500, :block), Cue(1230, :follow(:bishop)), Cue(1280, :ring),
    ],
  },
  // 23
  Reprint {
    claims: [
      :before(:ban, :duel), :before(:writ, :charter), :before(:unveiling, :wedding),
      :before(:wedding, :arrest), :absent(:feast),
    ],
    par_morning: [
      Cue(300, :ride_to(366)), Cue(340, :block), Cue(490, :follow(:cake)), Cue(530, :tow),
      Cue(540, :ride_to(10)), Cue(750, :let_go), Cue(760, :follow(:messenger)), Cue(790, :ring),
    ],
  },
  // 24
  Reprint {
    claims: [
      :before(:ban, :charter), :before(:wedding, :writ), :before(:writ, :unveiling),
      :before(:feast, :arrest), :absent(:salute),
    ],
    par_morning: [
      Cue(480, :ride_to(15)), Cue(500, :block), Cue(790, :follow(:captain)), Cue(830, :ring),
      Cue(860, :ride_to(498)), Cue(930, :block),
    ],
  },
  // 25
  Reprint {
    claims: [
      :before(:ban, :duel), :before(:charter, :duel), :before(:unveiling, :wedding),
      :before(:feast, :writ), :before(:salute, :writ),
    ],
    par_morning: [
      Cue(320, :follow(:mayor)), Cue(350, :ring), Cue(400, :ride_to(102)), Cue(470, :block),
      Cue(960, :ride_to(28)), Cue(990, :block),
    ],
  },
  // 26
  Reprint {
    claims: [
      :before(:charter, :duel), :before(:unveiling, :writ), :before(:writ, :wedding),
      :before(:wedding, :arrest), :before(:salute, :feast),
    ],
    par_morning: [
      Cue(100, :follow(:mayor)), Cue(140, :ring), Cue(150, :ride_to(315)), Cue(230, :block),
      Cue(700, :follow(:statue)), Cue(770, :tow), Cue(780, :ride_to(350)),
    ],
  },
  // 27
  Reprint {
    claims: [
      :before(:ban, :charter), :before(:charter, :duel), :before(:unveiling, :wedding),
      :before(:wedding, :writ), :absent(:feast),
    ],
    par_morning: [
      Cue(250, :follow(:mayor)), Cue(290, :ring), Cue(760, :ride_to(103)), Cue(820, :block),
      Cue(880, :follow(:cake)), Cue(970, :tow), Cue(980, :ride_to(8)), Cue(1140, :let_go),
    ],
  },
  // 28
  Reprint {
    claims: [
      :before(:ban, :charter), :before(:wedding, :unveiling), :before(:feast, :salute),
      :before(:salute, :writ), :absent(:arrest),
    ],
    par_morning: [
      Cue(620, :follow(:bishop)), Cue(650, :ring), Cue(700, :ride_to(107)), Cue(730, :block),
      Cue(1100, :ride_to(41)), Cue(1140, :block),
    ],
  },
  // 29
  Reprint {
    claims: [
      :before(:charter, :duel), :before(:duel, :ban), :before(:writ, :unveiling),
      :before(:salute, :feast), :before(:salute, :arrest),
    ],
    par_morning: [
      Cue(0, :follow(:mayor)), Cue(50, :ring), Cue(70, :ride_to(347)), Cue(120, :block),
      Cue(480, :follow(:cake)), Cue(540, :tow), Cue(550, :ride_to(23)), Cue(700, :let_go),
    ],
  },
  // 30
  Reprint {
    claims: [
      :before(:duel, :ban), :before(:charter, :ban), :before(:wedding, :unveiling),
      :before(:unveiling, :writ), :absent(:feast),
    ],
    par_morning: [
      Cue(170, :ride_to(15)), Cue(190, :block), Cue(870, :follow(:bishop)), Cue(900, :ring),
      Cue(1360, :follow(:cake)), Cue(1390, :tow), Cue(1400, :ride_to(8)), Cue(1570, :let_go),
    ],
  },
  // 31
  Reprint {
    claims: [
      :before(:writ, :charter), :before(:wedding, :arrest), :before(:arrest, :feast),
      :before(:feast, :salute),
    ],
    par_morning: [
      Cue(60, :follow(:messenger)), Cue(100, :ring), Cue(110, :ride_to(363)), Cue(170, :block),
      Cue(500, :follow(:messenger)), Cue(520, :ring), Cue(530, :follow(:statue)), Cue(570, :tow),
      Cue(580, :ride_to(4)),
    ],
  },
  // 32
  Reprint {
    claims: [
      :before(:charter, :ban), :before(:unveiling, :wedding), :before(:feast, :salute),
      :absent(:writ),
    ],
    par_morning: [
      Cue(0, :ride_to(97)), Cue(40, :block), Cue(480, :follow(:messenger)), Cue(510, :ring),
      Cue(580, :ride_to(347)), Cue(590, :block), Cue(880, :ride_to(25)), Cue(940, :block),
    ],
  },
  // 33
  Reprint {
    claims: [
      :before(:duel, :ban), :before(:ban, :charter), :before(:unveiling, :salute),
      :before(:salute, :feast), :before(:feast, :arrest),
    ],
    par_morning: [
      Cue(20, :ride_to(50)), Cue(50, :block), Cue(190, :follow(:bishop)), Cue(250, :ring),
      Cue(260, :follow(:poet)), Cue(350, :ring), Cue(360, :follow(:statue)), Cue(400, :tow),
      Cue(410, :ride_to(14)), Cue(570, :let_go),
    ],
  },
  // 34
  Reprint {
    claims: [
      :before(:charter, :duel), :before(:wedding, :unveiling), :before(:unveiling, :salute),
      :before(:feast, :writ), :absent(:arrest),
    ],
    par_morning: [
      Cue(30, :follow(:mayor)), Cue(80, :ring), Cue(540, :ride_to(88)), Cue(610, :block),
      Cue(950, :follow(:bishop)), Cue(1000, :ring), Cue(1010, :ride_to(41)), Cue(1050, :block),
    ],
  },
  // 35
  Reprint {
    claims: [
      :before(:charter, :duel), :before(:duel, :ban), :before(:wedding, :unveiling),
      :before(:writ, :feast), :absent(:salute),
    ],
    par_morning: [
      Cue(30, :ride_to(15)), Cue(50, :block), Cue(380, :follow(:mayor)), Cue(410, :ring),
      Cue(500, :follow(:bishop)), Cue(560, :ring), Cue(570, :follow(:cannon)), Cue(610, :tow),
      Cue(620, :ride_to(2)), Cue(830, :let_go),
    ],
  },
  // 36
  Reprint {
    claims: [
      :before(:charter, :ban), :before(:unveiling, :wedding), :before(:wedding, :writ),
      :before(:salute, :arrest), :absent(:feast),
    ],
    par_morning: [
      Cue(30, :ride_to(348)), Cue(60, :block), Cue(300, :ride_to(322)), Cue(350, :block),
      Cue(860, :follow(:bishop)), Cue(920, :ring), Cue(970, :follow(:statue)), Cue(1030, :tow),
      Cue(1040, :ride_to(350)),
    ],
  },
  // 37
  Reprint {
    claims: [
      :before(:charter, :ban), :before(:ban, :duel), :before(:writ, :unveiling),
      :before(:writ, :wedding), :before(:arrest, :salute), :absent(:feast),
    ],
    par_morning: [
      Cue(100, :ride_to(45)), Cue(130, :block), Cue(220, :follow(:mayor)), Cue(260, :ring),
      Cue(370, :follow(:messenger)), Cue(400, :ring), Cue(410, :ride_to(301)), Cue(460, :block),
    ],
  },
  // 38
  Reprint {
    claims: [
      :before(:charter, :ban), :before(:ban, :duel), :before(:writ, :unveiling),
      :before(:wedding, :arrest), :before(:arrest, :feast), :absent(:salute),
    ],
    par_morning: [
      Cue(10, :follow(:mayor)), Cue(60, :ring), Cue(110, :ring), Cue(230, :ring),
      Cue(330, :ride_to(255)), Cue(360, :block),
    ],
  },
  // 39
  Reprint {
    claims: [
      :before(:charter, :duel), :before(:duel, :ban), :before(:unveiling, :writ),
      :before(:unveiling, :wedding), :before(:feast, :salute), :before(:arrest, :salute),
    ],
    par_morning: [
      Cue(10, :follow(:mayor)), Cue(60, :ring), Cue(70, :ride_to(48)), Cue(120, :block),
      Cue(830, :follow(:messenger)), Cue(860, :ring), Cue(880, :follow(:statue)), Cue(910, :tow),
      Cue(920, :ride_to(350)),
    ],
  },
  // 40
  Reprint {
    claims: [
      :before(:ban, :charter), :before(:charter, :duel), :before(:unveiling, :writ),
      :before(:unveiling, :wedding), :before(:feast, :arrest), :absent(:salute),
    ],
    par_morning: [
      Cue(0, :follow(:statue)), Cue(50, :tow), Cue(60, :ride_to(4)), Cue(230, :follow(:mayor)),
      Cue(250, :ring), Cue(260, :ride_to(485)), Cue(320, :block), Cue(1200, :follow(:bride)),
      Cue(1250, :ring),
    ],
  },
  // 41
  Reprint {
    claims: [
      :before(:ban, :charter), :before(:charter, :duel), :before(:wedding, :unveiling),
      :before(:unveiling, :writ), :before(:writ, :salute), :absent(:feast),
    ],
    par_morning: [
      Cue(280, :follow(:mayor)), Cue(320, :ring), Cue(410, :follow(:bishop)), Cue(480, :ring),
      Cue(490, :ride_to(105)), Cue(530, :block), Cue(1310, :follow(:cake)), Cue(1390, :tow),
      Cue(1400, :ride_to(6)), Cue(1500, :let_go),
    ],
  },
  // 42
  Reprint {
    claims: [
      :before(:ban, :charter), :before(:charter, :duel), :before(:wedding, :unveiling),
      :before(:unveiling, :writ), :before(:writ, :feast), :before(:salute, :feast),
    ],
    par_morning: [
      Cue(40, :follow(:mayor)), Cue(90, :ring), Cue(200, :follow(:cake)), Cue(270, :tow),
      Cue(280, :ride_to(12)), Cue(480, :let_go), Cue(770, :ride_to(106)), Cue(800, :block),
      Cue(1030, :follow(:bride)), Cue(1080, :ring),
    ],
  },
  // 43
  Reprint {
    claims: [
      :before(:charter, :duel), :before(:duel, :ban), :before(:unveiling, :writ),
      :before(:wedding, :writ), :before(:feast, :arrest), :before(:salute, :arrest),
    ],
    par_morning: [
      Cue(0, :ride_to(349)), Cue(30, :block), Cue(290, :follow(:mayor)), Cue(300, :ring),
      Cue(770, :follow(:captain)), Cue(820, :ring), Cue(890, :follow(:statue)), Cue(950, :tow),
      Cue(960, :ride_to(15)),
    ],
  },
  // 44
  Reprint {
    claims: [
      :before(:charter, :duel), :before(:charter, :ban), :before(:wedding, :unveiling),
      :before(:unveiling, :salute), :before(:salute, :arrest), :absent(:feast),
    ],
    par_morning: [
      Cue(0, :ride_to(90)), Cue(50, :block), Cue(80, :follow(:mayor)), Cue(130, :ring),
      Cue(140, :follow(:bishop)), Cue(220, :ring), Cue(660, :follow(:cake)), Cue(730, :tow),
      Cue(740, :ride_to(10)), Cue(950, :let_go),
    ],
  },
  // 45
  Reprint {
    claims: [
      :before(:charter, :duel), :before(:charter, :ban), :before(:wedding, :unveiling),
      :before(:salute, :writ), :before(:writ, :feast), :absent(:arrest),
    ],
    par_morning: [
      Cue(10, :follow(:mayor)), Cue(60, :ring), Cue(70, :ride_to(57)), Cue(110, :block),
      Cue(350, :ride_to(423)), Cue(380, :block), Cue(850, :ride_to(101)), Cue(910, :block),
    ],
  },
  // 46
  Reprint {
    claims: [
      :before(:ban, :duel), :before(:ban, :charter), :before(:wedding, :writ),
      :before(:salute, :feast), :before(:arrest, :feast),
    ],
    par_morning: [
      Cue(0, :follow(:cake)), Cue(50, :tow), Cue(60, :ride_to(2)), Cue(330, :let_go),
      Cue(340, :ride_to(101)), Cue(370, :block), Cue(1100, :follow(:bishop)), Cue(1150, :ring),
      Cue(1160, :follow(:cake)), Cue(1220, :tow), Cue(1230, :ride_to(18)), Cue(1360, :let_go),
      Cue(1420, :follow(:messenger)), Cue(1500, :ring),
    ],
  },
  // 47
  Reprint {
    claims: [
      :before(:ban, :duel), :before(:charter, :duel), :before(:wedding, :unveiling),
      :before(:feast, :salute), :absent(:writ),
    ],
    par_morning: [
      Cue(170, :follow(:bishop)), Cue(220, :ring), Cue(230, :follow(:messenger)), Cue(290, :ring),
      Cue(410, :ride_to(104)), Cue(470, :block), Cue(1180, :ride_to(32)), Cue(1210, :block),
      Cue(1340, :ride_to(106)), Cue(1370, :block),
    ],
  },
  // 48
  Reprint {
    claims: [
      :before(:charter, :ban), :before(:ban, :duel), :before(:wedding, :writ),
      :before(:writ, :unveiling), :before(:feast, :salute), :before(:feast, :arrest),
    ],
    par_morning: [
      Cue(0, :ride_to(94)), Cue(40, :block), Cue(150, :follow(:bishop)), Cue(190, :ring),
      Cue(300, :follow(:messenger)), Cue(330, :ring), Cue(370, :follow(:mayor)), Cue(410, :ring),
      Cue(650, :follow(:bishop)), Cue(700, :ring),
    ],
  },
  // 49
  Reprint {
    claims: [
      :before(:duel, :ban), :before(:ban, :charter), :before(:unveiling, :writ),
      :before(:writ, :feast), :before(:wedding, :arrest), :absent(:salute),
    ],
    par_morning: [
      Cue(100, :ride_to(56)), Cue(120, :block), Cue(220, :ride_to(357)), Cue(250, :block),
      Cue(370, :follow(:messenger)), Cue(420, :ring), Cue(470, :follow(:statue)), Cue(490, :tow),
      Cue(500, :ride_to(4)), Cue(610, :ride_to(493)), Cue(650, :block),
    ],
  },
  // 50
  Reprint {
    claims: [
      :before(:wedding, :writ), :before(:wedding, :unveiling), :before(:writ, :salute),
      :before(:unveiling, :salute), :before(:salute, :arrest), :before(:arrest, :feast),
    ],
    par_morning: [
      Cue(30, :ride_to(344)), Cue(60, :block), Cue(280, :follow(:bishop)), Cue(340, :ring),
      Cue(350, :follow(:statue)), Cue(420, :tow), Cue(430, :ride_to(4)), Cue(550, :follow(:bishop)),
      Cue(610, :ring), Cue(620, :ride_to(360)), Cue(680, :block),
    ],
  },
  // 51
  Reprint {
    claims: [
      :before(:duel, :ban), :before(:ban, :charter), :before(:charter, :writ),
      :before(:wedding, :writ), :before(:salute, :arrest), :absent(:feast),
    ],
    par_morning: [
      Cue(90, :ride_to(344)), Cue(120, :block), Cue(270, :ride_to(360)), Cue(300, :block),
      Cue(500, :follow(:bishop)), Cue(570, :ring), Cue(620, :ring), Cue(690, :follow(:cake)),
      Cue(760, :tow), Cue(770, :ride_to(10)), Cue(980, :let_go),
    ],
  },
  // 52
  Reprint {
    claims: [
      :before(:duel, :ban), :before(:ban, :charter), :before(:writ, :wedding),
      :before(:wedding, :unveiling), :before(:salute, :feast), :before(:salute, :arrest),
    ],
    par_morning: [
      Cue(60, :follow(:poet)), Cue(90, :ring), Cue(100, :ride_to(344)), Cue(140, :block),
      Cue(300, :follow(:messenger)), Cue(320, :ring), Cue(410, :follow(:bishop)), Cue(480, :ring),
      Cue(490, :follow(:cake)), Cue(560, :tow), Cue(570, :ride_to(22)), Cue(700, :let_go),
    ],
  },
  // 53
  Reprint {
    claims: [
      :before(:charter, :duel), :before(:charter, :ban), :before(:unveiling, :writ),
      :before(:arrest, :salute), :absent(:feast),
    ],
    par_morning: [
      Cue(0, :follow(:mayor)), Cue(50, :ring), Cue(80, :ride_to(52)), Cue(120, :block),
      Cue(200, :follow(:messenger)), Cue(210, :ring), Cue(270, :follow(:statue)), Cue(280, :tow),
      Cue(290, :ride_to(4)), Cue(420, :ride_to(301)), Cue(460, :block),
    ],
  },
  // 54
  Reprint {
    claims: [
      :before(:charter, :duel), :before(:unveiling, :writ), :before(:wedding, :writ),
      :before(:salute, :feast), :before(:feast, :arrest),
    ],
    par_morning: [
      Cue(0, :follow(:mayor)), Cue(50, :ring), Cue(60, :follow(:statue)), Cue(100, :tow),
      Cue(110, :ride_to(350)), Cue(230, :ride_to(348)), Cue(240, :block),
      Cue(420, :follow(:bishop)), Cue(480, :ring), Cue(490, :ride_to(356)), Cue(560, :block),
    ],
  },
  // 55
  Reprint {
    claims: [
      :before(:ban, :duel), :before(:charter, :duel), :before(:unveiling, :wedding),
      :before(:writ, :wedding), :before(:salute, :arrest), :before(:arrest, :feast),
    ],
    par_morning: [
      Cue(0, :follow(:bishop)), Cue(50, :ring), Cue(100, :ring), Cue(180, :follow(:mayor)),
      Cue(260, :ring), Cue(270, :follow(:statue)), Cue(310, :tow), Cue(320, :ride_to(24)),
      Cue(430, :ride_to(316)), Cue(480, :block),
    ],
  },
  // 56
  Reprint {
    claims: [
      :before(:ban, :charter), :before(:unveiling, :wedding), :before(:wedding, :writ),
      :before(:writ, :salute), :before(:salute, :feast), :before(:salute, :arrest),
    ],
    par_morning: [
      Cue(10, :follow(:bishop)), Cue(60, :ring), Cue(390, :ride_to(89)), Cue(420, :block),
      Cue(1040, :follow(:statue)), Cue(1100, :tow), Cue(1110, :ride_to(24)),
      Cue(1260, :follow(:cake)), Cue(1290, :tow), Cue(1300, :ride_to(20)), Cue(1330, :let_go),
      Cue(1340, :follow(:messenger)), Cue(1430, :ring),
    ],
  },
  // 57
  Reprint {
    claims: [
      :before(:charter, :duel), :before(:ban, :feast), :before(:unveiling, :wedding),
      :before(:wedding, :writ), :before(:salute, :feast), :before(:salute, :arrest),
    ],
    par_morning: [
      Cue(0, :ride_to(349)), Cue(30, :block), Cue(290, :follow(:mayor)), Cue(300, :ring),
      Cue(770, :follow(:captain)), Cue(820, :ring), Cue(890, :follow(:statue)), Cue(950, :tow),
      Cue(960, :ride_to(15)), Cue(1040, :ride_to(368)), Cue(1080, :block),
    ],
  },
  // 58
  Reprint {
    claims: [
      :before(:ban, :charter), :before(:charter, :duel), :before(:unveiling, :writ),
      :before(:unveiling, :wedding), :before(:salute, :feast), :before(:salute, :arrest),
    ],
    par_morning: [
      Cue(90, :follow(:statue)), Cue(140, :tow), Cue(150, :ride_to(4)),
      Cue(290, :follow(:messenger)), Cue(300, :ring), Cue(310, :follow(:bishop)), Cue(380, :ring),
      Cue(660, :ride_to(42)), Cue(710, :block), Cue(780, :follow(:cake)), Cue(860, :tow),
      Cue(870, :ride_to(19)), Cue(960, :let_go),
    ],
  },
  // 59
  Reprint {
    claims: [
      :before(:ban, :duel), :before(:charter, :duel), :before(:wedding, :unveiling),
      :before(:unveiling, :writ), :before(:feast, :arrest), :absent(:salute),
    ],
    par_morning: [
      Cue(80, :follow(:bishop)), Cue(130, :ring), Cue(230, :follow(:mayor)), Cue(310, :ring),
      Cue(410, :ride_to(9)), Cue(480, :block), Cue(860, :follow(:cannon)), Cue(930, :tow),
      Cue(940, :ride_to(11)), Cue(1100, :let_go), Cue(1500, :follow(:messenger)), Cue(1530, :ring),
    ],
  },
  // 60
  Reprint {
    claims: [
      :before(:charter, :duel), :before(:duel, :ban), :before(:unveiling, :wedding),
      :before(:wedding, :writ), :before(:salute, :feast), :before(:salute, :arrest),
    ],
    par_morning: [
      Cue(0, :follow(:mayor)), Cue(50, :ring), Cue(60, :follow(:statue)), Cue(100, :tow),
      Cue(110, :ride_to(350)), Cue(230, :ride_to(348)), Cue(240, :block),
      Cue(290, :follow(:bishop)), Cue(350, :ring), Cue(470, :ride_to(359)), Cue(540, :block),
    ],
  },
]
