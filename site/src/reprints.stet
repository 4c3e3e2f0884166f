// The sixty reprints. Their par mornings were found by playing at random, and each one's claims
// were picked from what its morning bore out. reprints.tests checks every rule that they have to
// keep.
import ./book { Claim }
import ./morning { Order }

pub const reprint_count = 60
pub type ReprintNumber = Int where 1 <= it <= reprint_count

// Each order has its beat, which is always the start of a minute, since a player can rewind to
// that.
pub data Reprint { claims: List<Claim>, par_morning: List<(Int, Order)> }

pub fn reprint(number: ReprintNumber) -> Reprint { reprints[number - 1] }

pub fn par_of_reprint(number: ReprintNumber) -> Int { 2 + (number - 1) / 15 }

// Ticks, bests and mornings are kept by number, so these must keep their places.
const reprints: List<Reprint> = [
  // 1
  Reprint {
    claims: [:before(:wedding, :unveiling), :before(:arrest, :salute), :before(:salute, :feast)],
    par_morning: [
      (580, :follow(:cake)), (630, :tow), (640, :ride_to(22)), (760, :let_go),
      (1000, :follow(:bishop)), (1060, :ring),
    ],
  },
  // 2
  Reprint {
    claims: [:before(:charter, :ban), :before(:charter, :duel), :before(:feast, :arrest)],
    par_morning: [(0, :ride_to(42)), (40, :block), (140, :follow(:captain)), (190, :ring)],
  },
  // 3
  Reprint {
    claims: [:before(:ban, :duel), :before(:wedding, :writ), :before(:salute, :arrest)],
    par_morning: [(480, :ride_to(15)), (500, :block), (790, :follow(:captain)), (830, :ring)],
  },
  // 4
  Reprint {
    claims: [:before(:ban, :charter), :before(:unveiling, :writ), :before(:arrest, :wedding)],
    par_morning: [
      (0, :ride_to(138)), (50, :block), (220, :follow(:statue)), (290, :tow), (300, :ride_to(4)),
    ],
  },
  // 5
  Reprint {
    claims: [:before(:duel, :ban), :before(:writ, :wedding), :before(:salute, :unveiling)],
    par_morning: [
      (50, :ride_to(345)), (80, :block), (270, :follow(:statue)), (320, :tow), (330, :ride_to(10)),
      (460, :let_go),
    ],
  },
  // 6
  Reprint {
    claims: [
      :before(:ban, :charter), :before(:wedding, :unveiling), :before(:wedding, :writ),
      :before(:writ, :feast),
    ],
    par_morning: [(460, :ride_to(102)), (510, :block), (1100, :follow(:messenger)), (1160, :ring)],
  },
  // 7
  Reprint {
    claims: [
      :before(:ban, :duel), :before(:wedding, :unveiling), :before(:unveiling, :writ),
      :before(:unveiling, :salute),
    ],
    par_morning: [(360, :ride_to(88)), (410, :block), (1000, :follow(:bride)), (1060, :ring)],
  },
  // 8
  Reprint {
    claims: [
      :before(:charter, :duel), :before(:writ, :unveiling), :before(:arrest, :feast),
      :before(:feast, :salute),
    ],
    par_morning: [
      (240, :follow(:mayor)), (280, :ring), (940, :follow(:statue)), (960, :tow),
      (970, :ride_to(350)),
    ],
  },
  // 9
  Reprint {
    claims: [
      :before(:writ, :wedding), :before(:unveiling, :salute), :before(:salute, :feast),
      :before(:salute, :arrest),
    ],
    par_morning: [(90, :ride_to(61)), (150, :block), (320, :follow(:bishop)), (390, :ring)],
  },
  // 10
  Reprint {
    claims: [
      :before(:duel, :ban), :before(:charter, :ban), :before(:unveiling, :wedding),
      :before(:arrest, :salute),
    ],
    par_morning: [(0, :ride_to(92)), (50, :block), (780, :follow(:mayor)), (830, :ring)],
  },
  // 11
  Reprint {
    claims: [
      :before(:duel, :ban), :before(:writ, :unveiling), :before(:wedding, :unveiling),
      :before(:feast, :arrest),
    ],
    par_morning: [(100, :ride_to(47)), (130, :block), (200, :follow(:bishop)), (250, :ring)],
  },
  // 12
  Reprint {
    claims: [
      :before(:charter, :duel), :before(:unveiling, :wedding), :before(:unveiling, :writ),
      :before(:writ, :feast),
    ],
    par_morning: [(10, :follow(:mayor)), (60, :ring), (650, :ride_to(89)), (710, :block)],
  },
  // 13
  Reprint {
    claims: [
      :before(:wedding, :writ), :before(:writ, :unveiling), :before(:writ, :salute),
      :before(:salute, :feast),
    ],
    par_morning: [
      (70, :follow(:statue)), (120, :tow), (130, :ride_to(0)), (240, :let_go),
      (820, :ride_to(101)), (840, :block),
    ],
  },
  // 14
  Reprint {
    claims: [
      :before(:charter, :duel), :before(:duel, :ban), :before(:feast, :writ),
      :before(:writ, :salute),
    ],
    par_morning: [(90, :follow(:mayor)), (130, :ring), (140, :ride_to(15)), (180, :block)],
  },
  // 15
  Reprint {
    claims: [
      :before(:charter, :ban), :before(:wedding, :unveiling), :before(:feast, :writ),
      :before(:feast, :salute),
    ],
    par_morning: [(10, :follow(:bishop)), (60, :ring), (70, :ride_to(15)), (130, :block)],
  },
  // 16
  Reprint {
    claims: [
      :before(:writ, :charter), :before(:charter, :wedding), :before(:wedding, :arrest),
      :absent(:salute),
    ],
    par_morning: [
      (0, :ride_to(368)), (40, :block), (520, :follow(:cannon)), (550, :tow), (560, :ride_to(10)),
      (690, :let_go), (700, :follow(:messenger)), (740, :ring),
    ],
  },
  // 17
  Reprint {
    claims: [
      :before(:charter, :ban), :before(:unveiling, :writ), :before(:salute, :arrest),
      :before(:arrest, :feast),
    ],
    par_morning: [
      (50, :ride_to(48)), (80, :block), (240, :follow(:cake)), (310, :tow), (320, :ride_to(11)),
      (480, :let_go), (690, :follow(:statue)), (760, :tow), (770, :ride_to(350)),
    ],
  },
  // 18
  Reprint {
    claims: [
      :before(:duel, :ban), :before(:unveiling, :wedding), :before(:wedding, :writ),
      :before(:writ, :feast), :before(:feast, :arrest),
    ],
    par_morning: [
      (50, :ride_to(51)), (80, :block), (300, :follow(:bishop)), (360, :ring),
      (890, :follow(:statue)), (950, :tow), (960, :ride_to(350)),
    ],
  },
  // 19
  Reprint {
    claims: [
      :before(:charter, :ban), :before(:unveiling, :writ), :before(:writ, :wedding),
      :before(:feast, :salute), :before(:arrest, :salute),
    ],
    par_morning: [
      (40, :ride_to(344)), (70, :block), (810, :follow(:messenger)), (820, :ring),
      (830, :follow(:statue)), (870, :tow), (880, :ride_to(14)),
    ],
  },
  // 20
  Reprint {
    claims: [
      :before(:duel, :ban), :before(:duel, :charter), :before(:unveiling, :writ),
      :before(:feast, :arrest), :before(:arrest, :salute),
    ],
    par_morning: [
      (0, :ride_to(48)), (30, :block), (300, :follow(:messenger)), (340, :ring),
      (350, :follow(:statue)), (390, :tow), (400, :ride_to(4)),
    ],
  },
  // 21
  Reprint {
    claims: [
      :before(:ban, :duel), :before(:ban, :charter), :before(:wedding, :unveiling),
      :before(:feast, :writ), :before(:writ, :salute),
    ],
    par_morning: [
      (630, :ride_to(10)), (680, :block), (1050, :follow(:captain)), (1100, :ring),
      (1180, :ride_to(145)), (1220, :block),
    ],
  },
  // 22
  Reprint {
    claims: [
      :before(:ban, :duel), :before(:unveiling, :writ), :before(:writ, :wedding),
      :before(:feast, :arrest), :absent(:salute),
    ],
    par_morning: [
      (0, :follow(:statue)), (50, :tow), (60, :ride_to(4)), (460, :ride_to(487)), (500, :block),
      (1230, :follow(:bishop)), (1280, :ring),
    ],
  },
  // 23
  Reprint {
    claims: [
      :before(:ban, :duel), :before(:writ, :charter), :before(:unveiling, :wedding),
      :before(:wedding, :arrest), :absent(:feast),
    ],
    par_morning: [
      (300, :ride_to(366)), (340, :block), (490, :follow(:cake)), (530, :tow), (540, :ride_to(10)),
      (750, :let_go), (760, :follow(:messenger)), (790, :ring),
    ],
  },
  // 24
  Reprint {
    claims: [
      :before(:ban, :charter), :before(:wedding, :writ), :before(:writ, :unveiling),
      :before(:feast, :arrest), :absent(:salute),
    ],
    par_morning: [
      (480, :ride_to(15)), (500, :block), (790, :follow(:captain)), (830, :ring),
      (860, :ride_to(498)), (930, :block),
    ],
  },
  // 25
  Reprint {
    claims: [
      :before(:ban, :duel), :before(:charter, :duel), :before(:unveiling, :wedding),
      :before(:feast, :writ), :before(:salute, :writ),
    ],
    par_morning: [
      (320, :follow(:mayor)), (350, :ring), (400, :ride_to(102)), (470, :block),
      (960, :ride_to(28)), (990, :block),
    ],
  },
  // 26
  Reprint {
    claims: [
      :before(:charter, :duel), :before(:unveiling, :writ), :before(:writ, :wedding),
      :before(:wedding, :arrest), :before(:salute, :feast),
    ],
    par_morning: [
      (100, :follow(:mayor)), (140, :ring), (150, :ride_to(315)), (230, :block),
      (700, :follow(:statue)), (770, :tow), (780, :ride_to(350)),
    ],
  },
  // 27
  Reprint {
    claims: [
      :before(:ban, :charter), :before(:charter, :duel), :before(:unveiling, :wedding),
      :before(:wedding, :writ), :absent(:feast),
    ],
    par_morning: [
      (250, :follow(:mayor)), (290, :ring), (760, :ride_to(103)), (820, :block),
      (880, :follow(:cake)), (970, :tow), (980, :ride_to(8)), (1140, :let_go),
    ],
  },
  // 28
  Reprint {
    claims: [
      :before(:ban, :charter), :before(:wedding, :unveiling), :before(:feast, :salute),
      :before(:salute, :writ), :absent(:arrest),
    ],
    par_morning: [
      (620, :follow(:bishop)), (650, :ring), (700, :ride_to(107)), (730, :block),
      (1100, :ride_to(41)), (1140, :block),
    ],
  },
  // 29
  Reprint {
    claims: [
      :before(:charter, :duel), :before(:duel, :ban), :before(:writ, :unveiling),
      :before(:salute, :feast), :before(:salute, :arrest),
    ],
    par_morning: [
      (0, :follow(:mayor)), (50, :ring), (70, :ride_to(347)), (120, :block), (480, :follow(:cake)),
      (540, :tow), (550, :ride_to(23)), (700, :let_go),
    ],
  },
  // 30
  Reprint {
    claims: [
      :before(:duel, :ban), :before(:charter, :ban), :before(:wedding, :unveiling),
      :before(:unveiling, :writ), :absent(:feast),
    ],
    par_morning: [
      (170, :ride_to(15)), (190, :block), (870, :follow(:bishop)), (900, :ring),
      (1360, :follow(:cake)), (1390, :tow), (1400, :ride_to(8)), (1570, :let_go),
    ],
  },
  // 31
  Reprint {
    claims: [
      :before(:writ, :charter), :before(:wedding, :arrest), :before(:arrest, :feast),
      :before(:feast, :salute),
    ],
    par_morning: [
      (60, :follow(:messenger)), (100, :ring), (110, :ride_to(363)), (170, :block),
      (500, :follow(:messenger)), (520, :ring), (530, :follow(:statue)), (570, :tow),
      (580, :ride_to(4)),
    ],
  },
  // 32
  Reprint {
    claims: [
      :before(:charter, :ban), :before(:unveiling, :wedding), :before(:feast, :salute),
      :absent(:writ),
    ],
    par_morning: [
      (0, :ride_to(97)), (40, :block), (480, :follow(:messenger)), (510, :ring),
      (580, :ride_to(347)), (590, :block), (880, :ride_to(25)), (940, :block),
    ],
  },
  // 33
  Reprint {
    claims: [
      :before(:duel, :ban), :before(:ban, :charter), :before(:unveiling, :salute),
      :before(:salute, :feast), :before(:feast, :arrest),
    ],
    par_morning: [
      (20, :ride_to(50)), (50, :block), (190, :follow(:bishop)), (250, :ring),
      (260, :follow(:poet)), (350, :ring), (360, :follow(:statue)), (400, :tow),
      (410, :ride_to(14)), (570, :let_go),
    ],
  },
  // 34
  Reprint {
    claims: [
      :before(:charter, :duel), :before(:wedding, :unveiling), :before(:unveiling, :salute),
      :before(:feast, :writ), :absent(:arrest),
    ],
    par_morning: [
      (30, :follow(:mayor)), (80, :ring), (540, :ride_to(88)), (610, :block),
      (950, :follow(:bishop)), (1000, :ring), (1010, :ride_to(41)), (1050, :block),
    ],
  },
  // 35
  Reprint {
    claims: [
      :before(:charter, :duel), :before(:duel, :ban), :before(:wedding, :unveiling),
      :before(:writ, :feast), :absent(:salute),
    ],
    par_morning: [
      (30, :ride_to(15)), (50, :block), (380, :follow(:mayor)), (410, :ring),
      (500, :follow(:bishop)), (560, :ring), (570, :follow(:cannon)), (610, :tow),
      (620, :ride_to(2)), (830, :let_go),
    ],
  },
  // 36
  Reprint {
    claims: [
      :before(:charter, :ban), :before(:unveiling, :wedding), :before(:wedding, :writ),
      :before(:salute, :arrest), :absent(:feast),
    ],
    par_morning: [
      (30, :ride_to(348)), (60, :block), (300, :ride_to(322)), (350, :block),
      (860, :follow(:bishop)), (920, :ring), (970, :follow(:statue)), (1030, :tow),
      (1040, :ride_to(350)),
    ],
  },
  // 37
  Reprint {
    claims: [
      :before(:charter, :ban), :before(:ban, :duel), :before(:writ, :unveiling),
      :before(:writ, :wedding), :before(:arrest, :salute), :absent(:feast),
    ],
    par_morning: [
      (100, :ride_to(45)), (130, :block), (220, :follow(:mayor)), (260, :ring),
      (370, :follow(:messenger)), (400, :ring), (410, :ride_to(301)), (460, :block),
    ],
  },
  // 38
  Reprint {
    claims: [
      :before(:charter, :ban), :before(:ban, :duel), :before(:writ, :unveiling),
      :before(:wedding, :arrest), :before(:arrest, :feast), :absent(:salute),
    ],
    par_morning: [
      (10, :follow(:mayor)), (60, :ring), (110, :ring), (230, :ring), (330, :ride_to(255)),
      (360, :block),
    ],
  },
  // 39
  Reprint {
    claims: [
      :before(:charter, :duel), :before(:duel, :ban), :before(:unveiling, :writ),
      :before(:unveiling, :wedding), :before(:feast, :salute), :before(:arrest, :salute),
    ],
    par_morning: [
      (10, :follow(:mayor)), (60, :ring), (70, :ride_to(48)), (120, :block),
      (830, :follow(:messenger)), (860, :ring), (880, :follow(:statue)), (910, :tow),
      (920, :ride_to(350)),
    ],
  },
  // 40
  Reprint {
    claims: [
      :before(:ban, :charter), :before(:charter, :duel), :before(:unveiling, :writ),
      :before(:unveiling, :wedding), :before(:feast, :arrest), :absent(:salute),
    ],
    par_morning: [
      (0, :follow(:statue)), (50, :tow), (60, :ride_to(4)), (230, :follow(:mayor)), (250, :ring),
      (260, :ride_to(485)), (320, :block), (1200, :follow(:bride)), (1250, :ring),
    ],
  },
  // 41
  Reprint {
    claims: [
      :before(:ban, :charter), :before(:charter, :duel), :before(:wedding, :unveiling),
      :before(:unveiling, :writ), :before(:writ, :salute), :absent(:feast),
    ],
    par_morning: [
      (280, :follow(:mayor)), (320, :ring), (410, :follow(:bishop)), (480, :ring),
      (490, :ride_to(105)), (530, :block), (1310, :follow(:cake)), (1390, :tow),
      (1400, :ride_to(6)), (1500, :let_go),
    ],
  },
  // 42
  Reprint {
    claims: [
      :before(:ban, :charter), :before(:charter, :duel), :before(:wedding, :unveiling),
      :before(:unveiling, :writ), :before(:writ, :feast), :before(:salute, :feast),
    ],
    par_morning: [
      (40, :follow(:mayor)), (90, :ring), (200, :follow(:cake)), (270, :tow), (280, :ride_to(12)),
      (480, :let_go), (770, :ride_to(106)), (800, :block), (1030, :follow(:bride)), (1080, :ring),
    ],
  },
  // 43
  Reprint {
    claims: [
      :before(:charter, :duel), :before(:duel, :ban), :before(:unveiling, :writ),
      :before(:wedding, :writ), :before(:feast, :arrest), :before(:salute, :arrest),
    ],
    par_morning: [
      (0, :ride_to(349)), (30, :block), (290, :follow(:mayor)), (300, :ring),
      (770, :follow(:captain)), (820, :ring), (890, :follow(:statue)), (950, :tow),
      (960, :ride_to(15)),
    ],
  },
  // 44
  Reprint {
    claims: [
      :before(:charter, :duel), :before(:charter, :ban), :before(:wedding, :unveiling),
      :before(:unveiling, :salute), :before(:salute, :arrest), :absent(:feast),
    ],
    par_morning: [
      (0, :ride_to(90)), (50, :block), (80, :follow(:mayor)), (130, :ring),
      (140, :follow(:bishop)), (220, :ring), (660, :follow(:cake)), (730, :tow),
      (740, :ride_to(10)), (950, :let_go),
    ],
  },
  // 45
  Reprint {
    claims: [
      :before(:charter, :duel), :before(:charter, :ban), :before(:wedding, :unveiling),
      :before(:salute, :writ), :before(:writ, :feast), :absent(:arrest),
    ],
    par_morning: [
      (10, :follow(:mayor)), (60, :ring), (70, :ride_to(57)), (110, :block), (350, :ride_to(423)),
      (380, :block), (850, :ride_to(101)), (910, :block),
    ],
  },
  // 46
  Reprint {
    claims: [
      :before(:ban, :duel), :before(:ban, :charter), :before(:wedding, :writ),
      :before(:salute, :feast), :before(:arrest, :feast),
    ],
    par_morning: [
      (0, :follow(:cake)), (50, :tow), (60, :ride_to(2)), (330, :let_go), (340, :ride_to(101)),
      (370, :block), (1100, :follow(:bishop)), (1150, :ring), (1160, :follow(:cake)), (1220, :tow),
      (1230, :ride_to(18)), (1360, :let_go), (1420, :follow(:messenger)), (1500, :ring),
    ],
  },
  // 47
  Reprint {
    claims: [
      :before(:ban, :duel), :before(:charter, :duel), :before(:wedding, :unveiling),
      :before(:feast, :salute), :absent(:writ),
    ],
    par_morning: [
      (170, :follow(:bishop)), (220, :ring), (230, :follow(:messenger)), (290, :ring),
      (410, :ride_to(104)), (470, :block), (1180, :ride_to(32)), (1210, :block),
      (1340, :ride_to(106)), (1370, :block),
    ],
  },
  // 48
  Reprint {
    claims: [
      :before(:charter, :ban), :before(:ban, :duel), :before(:wedding, :writ),
      :before(:writ, :unveiling), :before(:feast, :salute), :before(:feast, :arrest),
    ],
    par_morning: [
      (0, :ride_to(94)), (40, :block), (150, :follow(:bishop)), (190, :ring),
      (300, :follow(:messenger)), (330, :ring), (370, :follow(:mayor)), (410, :ring),
      (650, :follow(:bishop)), (700, :ring),
    ],
  },
  // 49
  Reprint {
    claims: [
      :before(:duel, :ban), :before(:ban, :charter), :before(:unveiling, :writ),
      :before(:writ, :feast), :before(:wedding, :arrest), :absent(:salute),
    ],
    par_morning: [
      (100, :ride_to(56)), (120, :block), (220, :ride_to(357)), (250, :block),
      (370, :follow(:messenger)), (420, :ring), (470, :follow(:statue)), (490, :tow),
      (500, :ride_to(4)), (610, :ride_to(493)), (650, :block),
    ],
  },
  // 50
  Reprint {
    claims: [
      :before(:wedding, :writ), :before(:wedding, :unveiling), :before(:writ, :salute),
      :before(:unveiling, :salute), :before(:salute, :arrest), :before(:arrest, :feast),
    ],
    par_morning: [
      (30, :ride_to(344)), (60, :block), (280, :follow(:bishop)), (340, :ring),
      (350, :follow(:statue)), (420, :tow), (430, :ride_to(4)), (550, :follow(:bishop)),
      (610, :ring), (620, :ride_to(360)), (680, :block),
    ],
  },
  // 51
  Reprint {
    claims: [
      :before(:duel, :ban), :before(:ban, :charter), :before(:charter, :writ),
      :before(:wedding, :writ), :before(:salute, :arrest), :absent(:feast),
    ],
    par_morning: [
      (90, :ride_to(344)), (120, :block), (270, :ride_to(360)), (300, :block),
      (500, :follow(:bishop)), (570, :ring), (620, :ring), (690, :follow(:cake)), (760, :tow),
      (770, :ride_to(10)), (980, :let_go),
    ],
  },
  // 52
  Reprint {
    claims: [
      :before(:duel, :ban), :before(:ban, :charter), :before(:writ, :wedding),
      :before(:wedding, :unveiling), :before(:salute, :feast), :before(:salute, :arrest),
    ],
    par_morning: [
      (60, :follow(:poet)), (90, :ring), (100, :ride_to(344)), (140, :block),
      (300, :follow(:messenger)), (320, :ring), (410, :follow(:bishop)), (480, :ring),
      (490, :follow(:cake)), (560, :tow), (570, :ride_to(22)), (700, :let_go),
    ],
  },
  // 53
  Reprint {
    claims: [
      :before(:charter, :duel), :before(:charter, :ban), :before(:unveiling, :writ),
      :before(:arrest, :salute), :absent(:feast),
    ],
    par_morning: [
      (0, :follow(:mayor)), (50, :ring), (80, :ride_to(52)), (120, :block),
      (200, :follow(:messenger)), (210, :ring), (270, :follow(:statue)), (280, :tow),
      (290, :ride_to(4)), (420, :ride_to(301)), (460, :block),
    ],
  },
  // 54
  Reprint {
    claims: [
      :before(:charter, :duel), :before(:unveiling, :writ), :before(:wedding, :writ),
      :before(:salute, :feast), :before(:feast, :arrest),
    ],
    par_morning: [
      (0, :follow(:mayor)), (50, :ring), (60, :follow(:statue)), (100, :tow), (110, :ride_to(350)),
      (230, :ride_to(348)), (240, :block), (420, :follow(:bishop)), (480, :ring),
      (490, :ride_to(356)), (560, :block),
    ],
  },
  // 55
  Reprint {
    claims: [
      :before(:ban, :duel), :before(:charter, :duel), :before(:unveiling, :wedding),
      :before(:writ, :wedding), :before(:salute, :arrest), :before(:arrest, :feast),
    ],
    par_morning: [
      (0, :follow(:bishop)), (50, :ring), (100, :ring), (180, :follow(:mayor)), (260, :ring),
      (270, :follow(:statue)), (310, :tow), (320, :ride_to(24)), (430, :ride_to(316)),
      (480, :block),
    ],
  },
  // 56
  Reprint {
    claims: [
      :before(:ban, :charter), :before(:unveiling, :wedding), :before(:wedding, :writ),
      :before(:writ, :salute), :before(:salute, :feast), :before(:salute, :arrest),
    ],
    par_morning: [
      (10, :follow(:bishop)), (60, :ring), (390, :ride_to(89)), (420, :block),
      (1040, :follow(:statue)), (1100, :tow), (1110, :ride_to(24)), (1260, :follow(:cake)),
      (1290, :tow), (1300, :ride_to(20)), (1330, :let_go), (1340, :follow(:messenger)),
      (1430, :ring),
    ],
  },
  // 57
  Reprint {
    claims: [
      :before(:charter, :duel), :before(:ban, :feast), :before(:unveiling, :wedding),
      :before(:wedding, :writ), :before(:salute, :feast), :before(:salute, :arrest),
    ],
    par_morning: [
      (0, :ride_to(349)), (30, :block), (290, :follow(:mayor)), (300, :ring),
      (770, :follow(:captain)), (820, :ring), (890, :follow(:statue)), (950, :tow),
      (960, :ride_to(15)), (1040, :ride_to(368)), (1080, :block),
    ],
  },
  // 58
  Reprint {
    claims: [
      :before(:ban, :charter), :before(:charter, :duel), :before(:unveiling, :writ),
      :before(:unveiling, :wedding), :before(:salute, :feast), :before(:salute, :arrest),
    ],
    par_morning: [
      (90, :follow(:statue)), (140, :tow), (150, :ride_to(4)), (290, :follow(:messenger)),
      (300, :ring), (310, :follow(:bishop)), (380, :ring), (660, :ride_to(42)), (710, :block),
      (780, :follow(:cake)), (860, :tow), (870, :ride_to(19)), (960, :let_go),
    ],
  },
  // 59
  Reprint {
    claims: [
      :before(:ban, :duel), :before(:charter, :duel), :before(:wedding, :unveiling),
      :before(:unveiling, :writ), :before(:feast, :arrest), :absent(:salute),
    ],
    par_morning: [
      (80, :follow(:bishop)), (130, :ring), (230, :follow(:mayor)), (310, :ring),
      (410, :ride_to(9)), (480, :block), (860, :follow(:cannon)), (930, :tow), (940, :ride_to(11)),
      (1100, :let_go), (1500, :follow(:messenger)), (1530, :ring),
    ],
  },
  // 60
  Reprint {
    claims: [
      :before(:charter, :duel), :before(:duel, :ban), :before(:unveiling, :wedding),
      :before(:wedding, :writ), :before(:salute, :feast), :before(:salute, :arrest),
    ],
    par_morning: [
      (0, :follow(:mayor)), (50, :ring), (60, :follow(:statue)), (100, :tow), (110, :ride_to(350)),
      (230, :ride_to(348)), (240, :block), (290, :follow(:bishop)), (350, :ring),
      (470, :ride_to(359)), (540, :block),
    ],
  },
]
