// A made-up stock list, which the page shows until the buyer adds their own.
import ./workspace { Line, Quantity }

fn line(supplier: Str, code: Str, quantity: Quantity, description: Str) -> Line {
  Line { description, supplier, code, quantity }
}

pub const lines: List<Line> = [
  line("Allied", "AB-1040", 2500, "HHCS 1/4-20 x 1 SS PLN"),
  line(
    "Brightwell",
    "92217",
    1200,
    "Stainless steel hex bolt, plain, 1/4 inch diameter, 20 threads per inch, 1 inch long",
  ),
  line("Crane", "CA7314", 800, "SCREW,CAP,HEX HD,.250-20X1.00,CRES,UNPLATED"),
  line("Dockside", "D521", 500, "HHCS 1/4-20 x 1 SS"),
  line("Eisen", "ES-8828", 1000, "HEX BOLT M6x1x25 INOX PLAIN"),
  line("Allied", "AB-1075", 1500, "SHCS M8x1.25x30 12.9 BLK OX"),
  line("Eisen", "ES-8842", 4000, "DIN 912 M8x1,25x30 12.9 brüniert"),
  line(
    "Brightwell",
    "92259",
    600,
    "Socket head cap screw, M8 coarse x 30 mm, class 12.9, black oxide",
  ),
  line("Dockside", "D556", 750, "SHCS 5/16-18 X 1-1/4 ALLOY STL BO"),
  line("Allied", "AB-1103", 10000, "PPHMS 10-32 x 1/2 STL ZP"),
  line("Crane", "CA7370", 5000, "SCREW,MACH,PAN HD,PHIL,.190-32X.500,STEEL,ZINC"),
  line(
    "Brightwell",
    "92287",
    3000,
    `No. 10 UNF x ½" Phillips pan head machine screw, zinc plated steel`,
  ),
  line("Dockside", "D584", 2000, "PPHMS #10-24 X 1/2 STL ZP"),
  line("Dockside", "D591", 6000, "PAN PHIL 10-32X1/2 STL ZNPL"),
  line("Allied", "AB-1138", 1800, "HHCS 3/8-16 x 1-1/2 GR5 ZP"),
  line("Brightwell", "92315", 900, `Hex bolt, grade 5, zinc plated, 3/8"-16 x 1 1/2"`),
  line("Crane", "CA7412", 1200, "SCREW,CAP,HEX HD,.375-16X1.50,GR 5,ZINC"),
  line("Dockside", "D619", 2400, "HHCS 3/8 NC X 1.5 GR.5 ZNPL"),
  line("Allied", "AB-1166", 600, "HHCS 3/8-16 x 1-1/2 GR8 YZ"),
  line("Brightwell", "92343", 400, `Hex cap screw, grade 8, yellow zinc, 3/8 UNC x 1½"`),
  line("Allied", "AB-1180", 60, "HHCS 1-8 x 4 GR8 PLN"),
  line("Brightwell", "92357", 40, `Hex bolt, 1" diameter, 8 TPI, 4" long, grade 8, plain`),
  line("Allied", "AB-1194", 500, "FH SLTD MS 1-64 x 1/4 BRS PLN"),
  line("Crane", "CA7461", 250, "SCREW,MACH,CSK,SLOTTED,.073-64X.250,BRASS,BARE"),
  line("Allied", "AB-1208", 300, "CARR BOLT 1/2-13 x 6 A307 HDG"),
  line("Brightwell", "92385", 450, "Carriage bolt, hot-dip galvanized, ASTM A307, 1/2-13 x 6 in."),
  line("Dockside", "D682", 200, "CARR BLT 1/2X13X6 A307 GALV"),
  line("Dockside", "D689", 350, "HEX LAG 3/8 X 4 STL GALV"),
  line("Allied", "AB-1236", 2000, "BHCS M5x0.8x12 A2 PLN"),
  line("Eisen", "ES-9003", 5000, "ISO 7380 M5x0,8x12 A2 plain"),
  line(
    "Brightwell",
    "92420",
    800,
    "Button head socket cap screw, M5 x 12 mm, 18-8 stainless, plain",
  ),
  line("Dockside", "D717", 1500, "BHCS 10-32 X 1/2 18-8 PLN"),
  line("Eisen", "ES-9024", 2200, "DIN 933 M10x1,5x40 8.8 ZN"),
  line("Brightwell", "92441", 700, "Hex bolt, fully threaded, M10-1.5 x 40 mm, class 8.8, zinc"),
  line("Eisen", "ES-9038", 300, "DIN 933 M10x1,25x40 8.8 verzinkt"),
  line("Dockside", "D745", 1000, "HHCS M10X1.5X40 CL8.8 F/T ZNPL"),
  line("Allied", "AB-1292", 400, "FHCS 1/4-20 x 3/4 316 PASS"),
  line("Crane", "CA7559", 650, "SCREW,CSK,HEX SOCKET,.250-20X.750,316,PASSIVATED"),
  line("Dockside", "D766", 100, "FHCS 1/4-28 UNC X 3/4 316 PASS"),
  line("Dockside", "D773", 24, "Shop towels, blue"),
]
