HUE.. MAILS FLAK. ..USE .INN. .EAR. LILT. .ON.. .CON. RIFF. .JIG. .TO.. ..OX. .TIP.
A.... ..ACE ..WED RAKE. .ARE. PIKE. .FAIL .PUFF .LIFE .CATS HIT.. FIX.. .AS.. PIT..
.IONS .ACES ...AT .LUST RIPE. AN... .PEA. .LOT. SLIT. POLL. .ARC. .FLAK PUB.. CUE..
.PUPS .LAST KING. ..SIT .FEW. ..IRK ..OH. ..AID .NIP. .PAYS .HIM. .AX.. ..IDS .RIM.
PILL. .KIT. ..ELK .FIRS .FOR. RIPS. FATE. .FIRE MID.. PIG.. ILLS. RAILS ..ID. NIT..
.FIST .ARCS ..HE. .HITS .CHIC .IMPS FIR.. .OIL. ..AN. RUE.. .FITS PIES. CLEF. .FOIL
RILE. ..PIN .PAN. FANG. CUP.. ..KIP LIMP. .DO.. FALLS .OILS LIFE. .ALL. .CARS MAIL.
FUND. .PULL .RITE .FLED FAKE. ..IT. CULL. .FIGS .WIFE FAN.. LIKE. PINK. .HIT. .FIBS
FIRES .FIT. .LOW. HUFF. .LILT ..LED .IRE. ...A. .ALE. REF.. ...OR .PING .PAR. .MILL
..LOT .CUTS ..LIE RAN.. FLIP. .PILL HILL. FIRS. FIB.. SILL. HE... CAPE. .ATE. KITE.
FIFES PUP.. .ACE. .FLIT .APES .FALL FILED .KIPS .ELKS .CULT .LIDS .IRKS LAID. FOR..
PUPS. FOIL. ..FIG .RAT. PEAK. ..ODE .FIR. .FIEF FLY.. FOE.. FURS. ALL.. LOP.. .LAPS
LOIN. BAIL. .PIPE .END. PING. .LOTS DO... .ILL. FACE. ..FED ..FOX PALE. FARE. .PUS.
.PIPS .TILL .CAP. PINT. FIVE. .LAP. .BE.. .LAD. FIRE. SIFT. .LILY .IFFY TAIL. POW..
.PUCK .PALL .RIFF KIND. .UP.. COLT. .LUG. ID... PAILS .LED. EEL.. .HILL .OLD. ..PIE
GO... ..AS. .PIES ..FAT ..OFF RUFF. PECK. .ODE. ..FUR ..OW. PIGS. PUT.. CAFE. .PICK
.RIFE .POD. .EARS AIL.. .PAIL LAKES .FLY. PULL. ..LIP .HIPS FIEF. ..RID ..JUT CHIC.
..OFT FILE. .RUE. CUFF. CUR.. ..RED .FIFE .PUG. .SIC. .OAF. .CUE. FIND. BEE.. TIC..
.LIT. .POW. PAL.. LITE. .KINK .MALL .PUT. ..EAR LIPS. .FARE .FULL FISTS .FATS FEAR.
LUG.. ...PI .PATE .FATE .AID. ..HIP .FAT. .LAKE CURL. FUNNY .PILE .INCH ..HIS DILL.
WHIT. .RIB. FIFE. ..IRE FINE. FLITS .ASH. FLIPS .POCK KILT. ..ELF ..FRY KELP. ...ID
PAR.. ..ARC FLAT. .CUT. RUM.. SILK. .RUN. LURID FLAP. .IT.. .TIC. ..FIN PARE. FIEFS
.OFT. .OWE. POD.. COIF. .PAT. .PUN. GILL. PILED ..NIP PUS.. FAR.. .HIP. .FLIP FAT..
BIKE. FAIL. PULLS COP.. .LEE. .PIG. FILLY .EEK. FOILS PAIL. LURE. .FLAP HI... FILM.
.PIE. .FIG. IFFY. .TIE. LULL. HIKE. HA... ..LEI ..FIX ..ALL FLUID TIN.. SHE.. PUFFS
.NIL. ..TIP .OFF. PIPS. ..HID CALL. .COT. .AIM. .IMP. .FILL ..LID .ORE. PEA.. LIT..
..ON. .CAR. .DIP. .HICK .PIN. .FIB. LINE. .LIKE .LINK .ELF. .FRO. POP.. ..HIT .LIED
..WE. CULT. FIT.. LINT. TAP.. .AFT. ..HIM RAIL. PUFF. .FOCI CULTS .LIPS .PIT. FIN..
LEI.. MILLS .OW.. .FUN. .PAW. ..ALE .ONE. ...HE ..LAP SIC.. .OUT. .ICE. PALL. CAKE.
MALL. .FAN. ..FIB SLIM. .FAKE ..ARE .AILS TO... .ELK. BILL. PALLS FILLS .POP. .RAN.
PAT.. FAILS .OX.. .RILE .FURS ..AD. .PUP. .MAIL .AN.. .IS.. ..CAP .THIS .AT.. .POLL
.ALES PUG.. .OAK. .ILLS .RIPS .LINT .FOLK .IRK. ..OUT AFT.. LOW.. ..NIL .HA.. ..CUT
.APE. ...OK LAPS. RIFE. PIPE. .AIL. TIP.. REEF. .CAPS .NIT. LOT.. SLIP. ELF.. .ICES
.FIND .FOP. .FAR. MILK. ..ION .KITE .LIFT .FAVE .TIN. MILL. .EKE. .US.. .PUNY .CUFF
.RAIL ..PI. .MILE LAKE. ..ORE ..PAY PILLS .EAT. .FINE ..SIS .PITS LEE.. ..ILL WIFE.
.CAFE .DILL IS... CLIP. ...IN .FIX. ...IT FOP.. ..FIR .FIVE .RIG. .OWL. KIPS. ..ADS
PILES GULF. ..ITS FILES LID.. .OH.. ELM.. ..RIP ..FAR .FISH .JUST ..ME. FRO.. .RAY.
...AD .TAP. PILE. .USE. KIN.. FELT. LIKED MILE. BE... ION.. ..IMP FILL. .HIS. LOPE.
.CAT. LIPID CUD.. ...HI .NIPS PUMP. .TIPS .TAIL LIST. FALL. .JUTS .HE.. ...OX .JAR.
LIFT. .FILE .FIN. DIE.. .PINK ..FOP HID.. RIFFS KIT.. CAFES PIN.. LOUT. ..AIL .AIR.
LIME. FIST. ..PIG CAT.. PEP.. BIFF. .FINS FEST. FAKES .LEA. IN... ..FAN CUT.. LIKES
LIE.. .OUTS .PIGS .FOE. LILTS RIB.. LIES. .REF. ICES. .PAY. FIG.. .ACED ..PUP FIBS.
RIM.. .PAL. FULL. .ION. .JUT. .TALL .KING PIKES TILL. FISH. .IRIS ..CAR SIN.. FIGS.
.IN.. COO.. ...ME PAN.. ..ATE ..APE ..DIE .PUB. .ACID RIG.. .JOT. .NIB. FLAPS ...AN
FINS. CUPS. ..CAT KINK. ..TIC .ICED COIL. HIP.. FLIT. LEA.. .ARK. .LIST ..KID POUT.
.CUD.
