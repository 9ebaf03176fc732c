// The terms that the dictionary starts with. It leaves out those that suppliers use in several
// ways, such as GALV (hot-dip or electroplated) and BLK (oxide or bare), for each buyer to decide.
import ./dictionary { Fact, Term }
import ./words

pub const all: List<Term> = heads() + materials() + finishes() + details() + fillers()

// No part has two features from one of these lists.
pub const rival_features: List<List<Fact>> = [
  [:feature("fully threaded"), :feature("partially threaded")],
  [:feature("class 70"), :feature("class 80")],
]

// Screws with these features cut their own thread, which is no standard coarse or fine one.
pub const own_thread_features: List<Text> = [
  "lag screw", "wood screw", "self-tapping", "self-drilling",
]

// A2 and A4, as `dictionary.key_of` spells them.
pub const letter_and_digit_grades: List<Text> = ["A 2", "A 4"]

pub const plain = Fact.finish("plain")
pub const zinc_flake = Fact.finish("zinc flake")
pub const hex_flange = Fact.head("hex flange")

const hex_socket = Fact.drive("hex socket")
const steel = Fact.material("steel")
const stainless = Fact.material("stainless steel")

// All of ISO 898-1's classes are listed, since one that's missing could pass for a pitch.
const carbon_classes: List<Text> = ["3.6", "4.6", "4.8", "5.6", "5.8", "6.8", "8.8", "9.8"]

fn terms(facts: List<Fact>, phrases: Str) -> List<Term> {
  phrases.split_text(", ").map(phrase => Term { phrase, facts })
}

fn listed(spellings: [Text]) -> Text { spellings.join(", ") }

fn heads() -> List<Term> {
  terms([:head("hex")], "{listed(words.hex)}, HH, HHCS, HCS, HHB, HXHD")
    + terms([hex_flange], "{listed(words.flange)}, HFB")
    + terms([:head("hex washer")], "HEX WASHER, HWH")
    + terms([:head("socket"), hex_socket], "SHCS, SOCKET HEAD, SOCKET HD, SOC HD, SKT HD")
    + terms([:head("socket"), hex_socket], "SOCKET CAP, SOC CAP, SKT CAP, CAP SOCKET")
    + terms([:head("socket"), hex_socket], "HEX SOCKET HEAD, HEXAGON SOCKET HEAD, HEX SOCKET CAP")
    + terms([:head("socket"), hex_socket], "HEX SOC HEAD, HEX SKT HEAD, HEX SOC CAP, HEX SKT CAP")
    + terms([:head("button")], "BUTTON, BTN")
    + terms([:head("button"), hex_socket], "BHCS, BHSCS, BUTTON SOCKET, BUTTON HEAD SOCKET")
    + terms([:head("flat")], "FLAT, FH, FL HD, COUNTERSUNK, CSK")
    + terms([:head("flat"), hex_socket], "FHCS, FHSCS, FLAT SOCKET, FLAT HEAD SOCKET")
    + terms([:head("flat"), hex_socket], "COUNTERSUNK SOCKET, CSK SOCKET, SOCKET FLAT")
    + terms([:head("flat"), :drive("Phillips")], "PFH, PFHMS")
    + terms([:head("pan")], "PAN, PN HD")
    + terms([:head("pan"), :drive("Phillips")], "PPH, PPHMS, PPMS")
    + terms([:head("round")], "ROUND, RND, RD HD")
    + terms([:head("carriage")], "CARRIAGE, CARR, ROUND HEAD SQUARE NECK")
    + terms([:head("oval")], "OVAL")
    + terms([:head("truss")], "TRUSS")
    + terms([:head("cheese")], "CHEESE")
    + terms([:head("fillister")], "FILLISTER")
    + terms([:head("square")], "SQUARE HEAD, SQ HD")
}

fn materials() -> List<Term> {
  terms([steel], "STEEL, STL, CARBON STEEL")
    + terms([steel, :grade("alloy")], "ALLOY STEEL, ALLOY STL")
    + terms([steel, :grade("grade 2")], "GRADE 2, GR 2")
    + terms([steel, :grade("grade 5")], "GRADE 5, GR 5")
    + terms([steel, :grade("grade 8 alloy")], "GRADE 8, GR 8")
    + terms([steel, :grade("A307")], "A307")
    + terms([steel, :grade("A325")], "A325")
    + carbon_classes.flat_map(
      it => terms([steel, :grade("class {it}")], "{it}, CLASS {it}, CL {it}")
    )
    + terms([steel, :grade("class 10.9 alloy")], "10.9, CLASS 10.9, CL 10.9")
    + terms([steel, :grade("class 12.9 alloy")], "12.9, CLASS 12.9, CL 12.9")
    + terms([stainless], "STAINLESS STEEL, STAINLESS, SS, S/S, SST, STNLS, CRES, INOX")
    + terms([stainless, :grade("18-8")], "18-8, 18/8, 304, A2")
    + terms([stainless, :grade("316")], "316, A4")
    + terms([stainless, :grade("316L")], "316L")
    + terms([stainless, :grade("410")], "410")
    + terms([stainless, :grade("18-8"), :feature("class 70")], "A2-70")
    + terms([stainless, :grade("316"), :feature("class 70")], "A4-70")
    + terms([stainless, :grade("316"), :feature("class 80")], "A4-80")
    + terms([:material("brass")], "BRASS, BRS")
    + terms([:material("silicon bronze")], "SILICON BRONZE, SIL BRZ")
    + terms([:material("aluminum")], "ALUMINUM, ALUMINIUM, ALUM")
    + terms([:material("titanium")], "TITANIUM, TI")
    + terms([:material("nylon")], "NYLON, NYL")
}

fn finishes() -> List<Term> {
  terms([plain], "PLAIN, PLN, BARE, UNPLATED, UNCOATED, NO FINISH")
    + terms([:finish("zinc")], "ZINC, ZN, ZP, ZPL, BZP, CLEAR ZINC, ZINC CLEAR")
    + terms([:finish("yellow zinc")], "YELLOW ZINC, ZINC YELLOW, YEL ZN, ZN YEL, YZ, YZP")
    + terms([:finish("yellow zinc")], "ZINC PLATED YELLOW")
    + terms([:finish("black zinc")], "BLACK ZINC, BLK ZN")
    + zinc_flakes()
    + terms([:finish("hot-dip galvanized")], "HDG, HOT DIP GALVANIZED, HOT DIPPED GALVANIZED")
    + terms([:finish("hot-dip galvanized")], "HOT DIP GALVANISED, HOT DIP GALV")
    + terms([:finish("black oxide")], "BLACK OXIDE, BLK OXIDE, BLK OX, BO")
    + terms([:finish("passivated")], "PASSIVATED, PASS")
    + terms([:finish("nickel")], "NICKEL PLATED, NICKEL FINISH, NI PL")
    + terms([:finish("brass")], "BRASS PLATED, BRASS FINISH")
    + terms([:finish("chrome")], "CHROME")
    + terms([:finish("cadmium")], "CADMIUM, CAD")
    + terms([:finish("phosphate")], "PHOSPHATE, PHOS")
}

fn zinc_flakes() -> List<Term> {
  var phrases = List<Text>()
  for zinc in ["ZINC", "ZN"] {
    phrases.push("{zinc} FLAKE")
    for aluminum in ["ALUMINUM", "ALUMINIUM", "ALUM"] {
      phrases += ["COATED", "COATING", "FLAKE", "FINISH"].map(it => "{zinc} {aluminum} {it}")
    }
  }

  phrases.map(phrase => Term { phrase, facts: [zinc_flake] })
}

fn details() -> List<Term> {
  terms([:series(:unc)], listed(words.unc))
    + terms([:series(:unf)], listed(words.unf))
    + terms([:series(:coarse)], "COARSE")
    + terms([:series(:fine)], "FINE")
    + terms([:series(:metric)], "METRIC")
    + terms([hex_socket], "SOCKET, SOC, SKT, ALLEN, HEX SOCKET, HEXAGON SOCKET, HEX DRIVE")
    + terms([hex_socket], "HEX SOC, HEX SKT")
    + terms([:drive("Phillips")], "PHILLIPS, PHIL, PHL")
    + terms([:drive("slotted")], "SLOTTED, SLOT, SLTD")
    + terms([:drive("Torx")], "TORX, SIX LOBE")
    + terms([:drive("Pozidriv")], "POZIDRIV, POZI")
    + terms([:drive("square")], "SQUARE DRIVE, SQ DR, ROBERTSON")
    + terms([:feature("fully threaded")], "FULLY THREADED, FULL THREAD, FULL THD, F/T")
    + terms([:feature("partially threaded")], "PARTIALLY THREADED, PARTIAL THREAD, PART THD")
    + terms([:feature("left-hand thread")], "LEFT HAND, LH")
    + terms([:feature("nylon patch")], "NYLON PATCH, NYL PATCH")
    + terms([:feature("serrated")], "SERRATED, SERR")
    + terms([:feature("lag screw")], "LAG")
    + terms([:feature("wood screw")], "WOOD")
    + terms([:feature("self-tapping")], "SELF TAPPING, SHEET METAL, SMS")
    + terms([:feature("self-drilling")], "SELF DRILLING")
    + terms([:head("hex"), :feature("fully threaded")], "DIN 933, ISO 4017, TAP BOLT")
    + terms([:head("hex"), :feature("partially threaded")], "DIN 931, ISO 4014")
    + terms([:head("socket"), hex_socket], "DIN 912, ISO 4762")
    + terms([:head("button"), hex_socket], "ISO 7380")
}

fn fillers() -> List<Term> {
  terms([], "BOLT, BOLTS, BLT, SCREW, SCREWS, SCR, CAP, CAPSCREW, MACHINE, MACH, MS")
    + terms([], "{listed(words.head)}, {listed(words.thread)}, DRIVE, FINISH")
    + terms([], "{listed(words.plating)}, GRADE, GR, TYPE, ASTM, SAE")
    + terms([], "MATERIAL, SIZE, AND, WITH, W/")
}
