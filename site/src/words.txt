A AD AH AM AN AS AT AX BE BY DO EX GO HA HE HI I ID IF IN IS IT ME MY NO OF OH OK ON OR OW OX PI SO TO UP
US WE

ABS ACE ACT ADD ADO ADS AFT AGE AGO AHA AHH AHS AID AIL AIM AIR ALE ALL ALP AMP AND ANT ANY APE APP APT
ARC ARE ARK ARM ART ASH ASK ASP ATE AUK AWE AWL AXE AYE BAA BAD BAG BAH BAN BAR BAT BAY BED BEE BEG
BET BIB BID BIG BIN BIT BOA BOB BOG BOO BOP BOW BOX BOY BRA BUD BUG BUM BUN BUS BUT BUY BYE CAB CAD
CAM CAN CAP CAR CAT CAW COB COD COG CON COO COP COT COW COY CRY CUB CUD CUE CUP CUR CUT DAB DAD DAM
DAY DEN DEW DID DIE DIG DIM DIN DIP DOC DOE DOG DON DOS DOT DRY DUB DUD DUE DUG DUH DUO DYE EAR EAT
EBB EEK EEL EGG EGO EKE ELF ELK ELM EMU END EON ERA ERE ERR EVE EWE EYE FAD FAN FAR FAT FAX FED FEE
FEW FEZ FIB FIG FIN FIR FIT FIX FLU FLY FOB FOE FOG FOP FOR FOX FRO FRY FUN FUR GAB GAG GAL GAP GAS
GAY GEE GEL GEM GET GIG GIN GNU GOB GOD GOO GOT GUM GUN GUT GUY GYM HAD HAG HAM HAS HAT HAW HAY HEM
HEN HER HEW HEX HEY HID HIM HIP HIS HIT HMM HOB HOD HOE HOG HOP HOT HOW HUB HUE HUG HUH HUM HUT ICE
ICY IDS ILK ILL IMP INK INN ION IRE IRK ITS IVY JAB JAG JAM JAR JAW JAY JET JIB JIG JOB JOG JOT JOY JUG
JUT KEG KEN KEY KID KIN KIP KIT LAB LAD LAG LAP LAW LAX LAY LEA LED LEE LEG LEI LET LID LIE LIP LIT LOB
LOG LOP LOT LOW LUG LYE MAC MAD MAN MAP MAR MAT MAW MAX MAY MEH MEN MET MEW MID MIX MOB MOD MOM MOO
MOP MOW MUD MUG MUM NAB NAG NAH NAP NAY NET NEW NIB NIL NIP NIT NIX NOD NOR NOT NOW NTH NUB NUN NUT
OAF OAK OAR OAT ODD ODE OFF OFT OHM OHS OIL OLD ONE OOH OPT ORB ORE OUR OUT OVA OWE OWL OWN PAD PAL
PAN PAR PAT PAW PAY PEA PEG PEN PEP PER PET PEW PIE PIG PIN PIP PIT PLY POD POP POT POW POX PRO PRY PUB
PUG PUN PUP PUS PUT RAG RAM RAN RAP RAT RAW RAY RED REF REP REV RIB RID RIG RIM RIP ROB ROD ROE ROT
ROW RUB RUE RUG RUM RUN RUT RYE SAC SAD SAG SAP SAT SAW SAX SAY SEA SEE SET SEW SEX SHE SHH SHY SIC
SIN SIP SIR SIS SIT SIX SKI SKY SLY SOB SOD SON SOP SOT SOW SOY SPA SPY STY SUB SUE SUM SUN SUP TAB
TAD TAG TAN TAP TAR TAT TAX TEA TEE TEN THE THY TIC TIE TIN TIP TOE TOG TOM TON TOO TOP TOT TOW TOY
TRY TUB TUG TUT TUX TWO UGH URN USE VAN VAT VEG VET VEX VIA VIE VIM VOW WAD WAG WAN WAR WAS WAX WAY
WEB WED WEE WET WHO WHY WIG WIN WIT WIZ WOE WOK WON WOO WOW WRY YAK YAM YAP YAW YAY YEA YEN YEP YES YET
YEW YIP YON YOU YUM YUP ZAG ZAP ZED ZIG ZIP ZIT ZOO

ABET ABLE ABLY ABUT ACED ACES ACHE ACHY ACID ACME ACNE ACRE ACTS ADDS AEON AFAR AGED AGES AGOG AHEM
AHOY AIDE AIDS AILS AIMS AIRS AIRY AJAR AKIN ALAS ALES ALLY ALMS ALOE ALPS ALSO ALTO ALUM AMEN AMID AMOK
AMPS ANEW ANON ANTE ANTI ANTS APES APEX APPS AQUA ARCH ARCS AREA ARIA ARID ARKS ARMS ARMY ARTS ARTY
ASHY ASKS ASPS ATOM ATOP AUKS AUNT AURA AUTO AVER AVID AVOW AWAY AWED AWES AWLS AWRY AXED AXES AXIS
AXLE AXON AYES BAAS BABE BABY BACK BADE BAGS BAIL BAIT BAKE BALD BALE BALK BALL BALM BAND BANE BANG
BANK BANS BARB BARD BARE BARK BARN BARS BASE BASH BASK BASS BATH BATS BAWL BAYS BEAD BEAK BEAM BEAN
BEAR BEAT BEAU BECK BEDS BEEF BEEN BEEP BEER BEES BEET BEGS BELL BELT BEND BENT BERG BERM BEST BETA
BETS BEVY BIAS BIBS BIDE BIDS BIER BIFF BIKE BILE BILK BILL BIND BINS BIRD BITE BITS BLAB BLAH BLEW BLIP
BLOB BLOC BLOG BLOT BLOW BLUE BLUR BOAR BOAS BOAT BOBS BODE BODY BOGS BOIL BOLD BOLT BOMB BOND BONE
BONY BOOK BOOM BOON BOOS BOOT BOPS BORE BORN BOSH BOSS BOTH BOUT BOWL BOWS BOXY BOYS BOZO BRAD BRAE
BRAG BRAN BRAS BRAT BRAY BRED BREW BRIE BRIG BRIM BROW BUCK BUDS BUFF BUGS BULB BULK BULL BUMP BUMS
BUNG BUNK BUNS BUNT BUOY BURN BURP BURR BURY BUSH BUST BUSY BUTT BUYS BUZZ BYES BYRE BYTE CABS CADS CAFE
CAGE CAKE CALF CALL CALM CAME CAMP CAMS CANE CANS CANT CAPE CAPS CARD CARE CARP CARS CART CASE CASH
CASK CAST CATS CAVE CAWS CEDE CELL CENT CHAP CHAR CHAT CHEF CHEW CHIC CHIN CHIP CHIT CHOP CHOW CHUG
CHUM CITE CITY CLAD CLAM CLAN CLAP CLAW CLAY CLEF CLIP CLOD CLOG CLOP CLOT CLOY CLUB CLUE COAL COAT
COAX COBS CODA CODE CODS COGS COIF COIL COIN COKE COLA COLD COLT COMA COMB COME CONE CONK CONS COOK
COOL COOP COOS COOT COPE COPS COPY CORD CORE CORK CORN COST COSY COTS COUP COVE COWL COWS COZY CRAB
CRAG CRAM CRAW CREW CRIB CROC CROP CROW CRUD CRUX CUBE CUBS CUDS CUED CUES CUFF CULL CULT CUPS CURB
CURD CURE CURL CURS CURT CUSP CUSS CUTE CUTS CYAN CYST CZAR DABS DADS DAFT DAIS DALE DAME DAMN DAMP
DAMS DANG DANK DARE DARK DARN DART DASH DATA DATE DAUB DAWN DAYS DAZE DEAD DEAF DEAL DEAN DEAR DEBT
DECK DEED DEEM DEEP DEER DEFT DEFY DELI DELL DEMO DENS DENT DENY DESK DEWS DEWY DIAL DICE DIED DIES
DIET DIGS DIKE DILL DIME DIMS DINE DING DINS DINT DIPS DIRE DIRT DISC DISH DISK DIVA DIVE DOCK DOCS
DODO DOER DOES DOFF DOGS DOJO DOLE DOLL DOLT DOME DONE DONS DOOM DOOR DOPE DORK DORM DORY DOSE DOTE
DOTS DOUR DOVE DOWN DOZE DOZY DRAB DRAG DRAM DRAT DRAW DRAY DREW DRIP DROP DRUB DRUG DRUM DUAL DUBS
DUCK DUCT DUDE DUDS DUEL DUES DUET DUKE DULL DULY DUMB DUMP DUNE DUNG DUNK DUOS DUPE DUSK DUST DUTY
DYED DYER DYES EACH EARL EARN EARS EASE EAST EASY EATS EAVE EBBS ECHO ECRU EDDY EDGE EDGY EDIT EELS
EGGS EGOS EKES ELAN ELKS ELMS ELSE EMIR EMIT EMUS ENDS ENVY EONS EPIC ERAS ERGO ERRS ESPY ETCH EURO
EVEN EVER EVES EVIL EWER EWES EXAM EXES EXIT EXPO EYED EYES FACE FACT FADE FADS FAIL FAIR FAKE FALL
FAME FANG FANS FARE FARM FAST FATE FATS FAUN FAUX FAVE FAWN FAZE FEAR FEAT FEED FEEL FEES FEET FELL
FELT FEND FENS FERN FEST FETA FETE FEUD FIBS FIEF FIFE FIGS FILE FILL FILM FIND FINE FINS FIRE FIRM
FIRS FISH FIST FITS FIVE FIZZ FLAB FLAG FLAK FLAN FLAP FLAT FLAW FLAX FLAY FLEA FLED FLEE FLEW FLEX
FLIP FLIT FLOE FLOG FLOP FLOW FLUB FLUE FLUX FOAL FOAM FOBS FOCI FOES FOGS FOIL FOLD FOLK FOND FONT
FOOD FOOL FOOT FOPS FORD FORE FORK FORM FORT FOUL FOUR FOWL FOXY FRAT FRAY FREE FRET FROG FROM FUEL
FULL FUME FUND FUNK FURL FURS FURY FUSE FUSS FUZZ GABS GAFF GAGA GAGS GAIN GAIT GALA GALE GALL GALS
GAME GAMY GANG GAOL GAPE GAPS GARB GASH GASP GATE GAVE GAWK GAZE GEAR GEEK GELS GEMS GENE GENT GERM
GETS GHEE GIBE GIFT GIGS GILD GILL GILT GINS GIRD GIRL GIST GIVE GLAD GLEE GLEN GLIB GLOB GLOW GLUE
GLUG GLUM GLUT GNAT GNAW GNUS GOAD GOAL GOAT GOBS GODS GOES GOLD GOLF GONE GONG GOOD GOOF GOON GOOP
GORE GORY GOSH GOTH GOUT GOWN GRAB GRAD GRAM GRAN GRAY GREW GREY GRID GRIM GRIN GRIP GRIT GROG GROW
GRUB GUFF GULF GULL GULP GUMS GUNK GUNS GURU GUSH GUST GUTS GUYS GYMS GYRO HACK HAFT HAGS HAIL HAIR
HAKE HALE HALF HALL HALO HALT HAMS HAND HANG HANK HARD HARE HARK HARM HARP HART HASH HASP HATE HATH
HATS HAUL HAVE HAWK HAYS HAZE HAZY HEAD HEAL HEAP HEAR HEAT HECK HEED HEEL HEFT HEIR HELD HELL HELM
HELP HEMP HEMS HENS HERB HERD HERE HERO HERS HEWN HEWS HICK HIDE HIGH HIKE HILL HILT HIND HINT HIPS
HIRE HISS HITS HIVE HOAX HOBO HOBS HOCK HODS HOED HOES HOGS HOLD HOLE HOLY HOME HONE HONK HOOD HOOF
HOOK HOOP HOOT HOPE HOPS HORN HOSE HOST HOUR HOVE HOWL HUBS HUED HUES HUFF HUGE HUGS HULA HULK HULL
HUMP HUMS HUNG HUNK HUNT HURL HURT HUSH HUSK HUTS HYMN HYPE IBEX IBIS ICED ICES ICKY ICON IDEA IDLE
IDLY IDOL IFFY ILLS IMPS INCH INFO INKS INKY INNS INTO IONS IOTA IRIS IRKS IRON ISLE ITCH ITEM JABS
JACK JADE JAGS JAIL JAMB JAMS JAPE JARS JAWS JAYS JAZZ JEEP JEER JELL JERK JEST JETS JIBE JIBS JIGS
JILT JINX JIVE JOBS JOCK JOGS JOIN JOKE JOLT JOTS JOWL JOYS JUDO JUGS JUMP JUNK JURY JUST JUTE JUTS
KALE KART KEEL KEEN KEEP KEGS KELP KENS KEPT KERB KEYS KHAN KICK KIDS KILL KILN KILO KILT KIND KING
KINK KIPS KISS KITE KITH KITS KIWI KNEE KNEW KNIT KNOB KNOT KNOW KOOK LABS LACE LACK LACY LADS LADY
LAGS LAID LAIN LAIR LAKE LAMA LAMB LAME LAMP LAND LANE LANK LAPS LARD LARK LASH LASS LAST LATE LATH
LAUD LAVA LAWN LAWS LAYS LAZE LAZY LEAD LEAF LEAK LEAN LEAP LEAS LEEK LEER LEES LEFT LEGS LEND LENS
LENT LESS LEST LETS LEVY LEWD LIAR LICE LICK LIDS LIED LIEN LIES LIEU LIFE LIFT LIKE LILT LILY LIMB
LIME LIMO LIMP LINE LINK LINT LION LIPS LIRA LISP LIST LITE LIVE LOAD LOAF LOAM LOAN LOBE LOBS LOCH
LOCK LOCO LODE LOFT LOGO LOGS LOIN LOLL LONE LONG LOOK LOOM LOON LOOP LOOS LOOT LOPE LOPS LORD LORE
LOSE LOSS LOST LOTS LOUD LOUT LOVE LOWS LUBE LUCK LUGE LUGS LULL LUMP LUNG LURE LURK LUSH LUST LUTE LYNX
LYRE MACE MACS MADE MAGE MAGI MAID MAIL MAIM MAIN MAKE MALE MALL MALT MAMA MANE MANS MANY MAPS MARE
MARK MARS MART MASH MASK MASS MAST MATE MATH MATS MAUL MAWS MAYO MAZE MEAD MEAL MEAN MEAT MEEK MEET
MELD MELT MEME MEMO MEND MENU MEOW MERE MESA MESH MESS METE MEWL MEWS MICA MICE MIKE MILD MILE MILK
MILL MIME MIND MINE MINI MINK MINT MINX MIRE MISS MIST MITE MITT MOAN MOAT MOBS MOCK MODE MODS MOLD
MOLE MOLT MOMS MONK MONO MOOD MOON MOOR MOOS MOOT MOPE MOPS MORE MOSH MOSS MOST MOTE MOTH MOVE MOWN
MOWS MUCH MUCK MUDS MUFF MUGS MULE MULL MUMS MURK MUSE MUSH MUSK MUST MUTE MUTT MYTH NABS NAGS NAIL
NAME NAPE NAPS NARY NAVE NAVY NEAR NEAT NECK NEED NEON NERD NEST NETS NEWS NEWT NEXT NIBS NICE NICK
NIGH NINE NIPS NITS NODE NODS NONE NOOK NOON NOPE NORM NOSE NOSH NOSY NOTE NOUN NOVA NUBS NUDE NUKE
NULL NUMB NUNS NUTS OAFS OAKS OARS OATH OATS OBEY OBOE ODDS ODES ODOR OGLE OGRE OHMS OILS OILY OINK
OKAY OKRA OMEN OMIT ONCE ONES ONLY ONTO ONYX OOPS OOZE OOZY OPAL OPEN OPTS OPUS ORAL ORBS ORCA ORES
ORZO OUCH OURS OUST OUTS OUZO OVAL OVEN OVER OWED OWES OWLS OWNS OXEN PACE PACK PACT PADS PAGE PAID
PAIL PAIN PAIR PALE PALL PALM PALS PANE PANG PANS PANT PAPA PARE PARK PARS PART PASS PAST PATE PATH
PATS PAVE PAWN PAWS PAYS PEAK PEAL PEAR PEAS PEAT PECK PEEK PEEL PEEP PEER PEGS PELT PENS PENT PEON
PEPS PERK PERM PERT PESO PEST PETS PEWS PHEW PICK PIED PIER PIES PIGS PIKE PILE PILL PINE PING PINK
PINS PINT PIPE PIPS PITA PITH PITS PITY PLAN PLAY PLEA PLOD PLOP PLOT PLOW PLOY PLUG PLUM PLUS POCK
PODS POEM POET POKE POKY POLE POLL POLO POMP POND PONG PONY POOH POOL POOR POPE POPS PORE PORK PORT
POSE POSH POST POTS POUR POUT PRAM PRAY PREP PREY PRIM PROD PROF PROM PROP PROS PROW PSST PUBS PUCE
PUCK PUFF PUGS PULL PULP PUMA PUMP PUNK PUNS PUNT PUNY PUPA PUPS PURE PURR PUSH PUTS PUTT PYRE QUAD
QUAY QUID QUIP QUIT QUIZ RACE RACK RACY RAFT RAGE RAGS RAID RAIL RAIN RAJA RAKE RAMP RAMS RANG RANI
RANK RANT RAPS RAPT RARE RASH RASP RATE RATS RAVE RAYS RAZE READ REAL REAM REAP REAR REDO REDS REED
REEF REEK REEL REFS REIN RELY REND RENT REPS REST REVS RHEA RIBS RICE RICH RIDE RIDS RIFE RIFF RIFT
RIGS RILE RIME RIMS RIND RING RINK RIOT RIPE RIPS RISE RISK RITE ROAD ROAM ROAN ROAR ROBE ROBS ROCK
RODE RODS ROES ROLE ROLL ROMP ROOF ROOK ROOM ROOT ROPE ROPY ROSE ROSY ROTA ROTE ROTS ROUT ROUX ROVE
ROWS RUBS RUBY RUED RUES RUFF RUGS RUIN RULE RUMP RUMS RUNE RUNG RUNS RUNT RUSE RUSH RUSK RUST RUTS
RYES SACK SACS SAFE SAGA SAGE SAGS SAID SAIL SAKE SALE SALT SAME SAND SANE SANG SANK SAPS SARI SASH
SASS SATE SAVE SAWN SAWS SAYS SCAB SCAM SCAN SCAR SCAT SCOW SCUD SCUM SEAL SEAM SEAR SEAS SEAT SECT
SEED SEEK SEEM SEEN SEEP SEER SEES SELF SELL SEMI SEND SENT SERF SETS SEWN SEWS SEXY SHAG SHAH SHAM
SHED SHIM SHIN SHIP SHOD SHOE SHOO SHOP SHOT SHOW SHUN SHUT SICK SIDE SIFT SIGH SIGN SILK SILL SILO
SILT SINE SING SINK SINS SIPS SIRE SIRS SITE SITS SIZE SKEW SKID SKIM SKIN SKIP SKIS SKIT SLAB SLAG
SLAM SLAP SLAT SLAW SLAY SLED SLEW SLID SLIM SLIP SLIT SLOB SLOE SLOG SLOP SLOT SLOW SLUG SLUM SLUR
SMOG SMUG SMUT SNAG SNAP SNIP SNOB SNOT SNOW SNUB SNUG SOAK SOAP SOAR SOBS SOCK SODA SODS SOFA SOFT
SOIL SOLD SOLE SOLO SOME SONG SONS SOON SOOT SOPS SORE SORT SOTS SOUL SOUP SOUR SOWN SOWS SOYA SPAM
SPAN SPAR SPAS SPAT SPAY SPEC SPED SPEW SPIN SPIT SPOT SPRY SPUD SPUN SPUR STAB STAG STAR STAT STAY
STEM STEP STEW STIR STOP STOW STUB STUD STUN SUBS SUCH SUCK SUDS SUED SUES SUET SUIT SULK SUMO SUMP
SUMS SUNG SUNK SUNS SUPS SURE SURF SWAB SWAG SWAM SWAN SWAP SWAT SWAY SWIG SWIM SWUM SYNC TABS TACK
TACO TACT TADS TAGS TAIL TAKE TALC TALE TALK TALL TAME TAMP TANG TANK TANS TAPE TAPS TARE TARN TARO
TARP TARS TART TASK TATS TAUT TAXI TEAK TEAL TEAM TEAR TEAS TEAT TECH TEED TEEM TEEN TEES TELL TEMP
TEND TENS TENT TERM TERN TEST TEXT THAN THAT THAW THEE THEM THEN THEY THIN THIS THOU THUD THUG THUS
TICK TICS TIDE TIDY TIED TIER TIES TIFF TILE TILL TILT TIME TINE TING TINS TINT TINY TIPS TIRE TOAD
TOED TOES TOFF TOFU TOGA TOGS TOIL TOLD TOLL TOMB TOME TOMS TONE TONG TONS TOOK TOOL TOOT TOPS TORE
TORN TORT TOSH TOSS TOTE TOTS TOUR TOUT TOWN TOWS TOYS TRAM TRAP TRAY TREE TREK TRIG TRIM TRIO TRIP
TROD TROT TRUE TSAR TUBA TUBE TUBS TUCK TUFT TUGS TUNA TUNE TURF TURN TUSK TUTS TUTU TWEE TWIG TWIN
TWIT TWOS TYKE TYPE TYPO TYRE UGLY ULNA UNDO UNIT UNTO UPON URGE URNS USED USER USES VAIN VALE VAMP
VANE VANS VAPE VARY VASE VAST VATS VEAL VEER VEIL VEIN VELD VEND VENT VERB VERY VEST VETO VETS VIAL
VIBE VICE VIED VIES VIEW VILE VINE VIOL VISA VISE VOID VOLE VOLT VOTE VOWS WADE WADI WADS WAFT WAGE
WAGS WAIF WAIL WAIT WAKE WALK WALL WAND WANE WANT WARD WARE WARM WARN WARP WARS WART WARY WASH WASP
WATT WAVE WAVY WAXY WAYS WEAK WEAL WEAN WEAR WEBS WEDS WEED WEEK WEEP WEES WEFT WEIR WELD WELL WELT
WEND WENT WEPT WERE WEST WETS WHAM WHAT WHEN WHET WHEY WHIM WHIP WHIR WHIT WHIZ WHOA WHOM WICK WIDE
WIFE WIGS WIKI WILD WILE WILL WILT WILY WIMP WIND WINE WING WINK WINS WIPE WIRE WIRY WISE WISH WISP
WITH WITS WOAD WOES WOKE WOKS WOLF WOMB WONK WONT WOOD WOOF WOOL WOOS WORD WORE WORK WORM WORN WOVE
WOWS WRAP WREN WRIT YAKS YAMS YANK YAPS YARD YARN YAWL YAWN YAWS YEAH YEAR YELL YELP YENS YETI YEWS
YIPS YOGA YOGI YOKE YOLK YORE YOUR YOWL YUCK YULE YURT ZAGS ZANY ZAPS ZEAL ZEDS ZERO ZEST ZIGS ZINC
ZING ZIPS ZITS ZONE ZOOM ZOOS

ABACK ABASE ABATE ABBEY ABBOT ABETS ABHOR ABIDE ABLER ABODE ABORT ABOUT ABOVE ABUSE ABUTS ABUZZ
ABYSS ACHED ACHES ACIDS ACMES ACORN ACRES ACRID ACTED ACTOR ACUTE ADAGE ADAPT ADDED ADDER ADDLE
ADEPT ADIEU ADMIN ADMIT ADOBE ADOPT ADORE ADORN ADULT AEONS AFFIX AFIRE AFOOT AFOUL AFTER AGAIN
AGAPE AGATE AGAVE AGENT AGILE AGING AGLOW AGONY AGREE AHEAD AIDED AIDES AILED AIMED AIRED AISLE
ALARM ALBUM ALDER ALERT ALGAE ALIAS ALIBI ALIEN ALIGN ALIKE ALIVE ALLAY ALLEY ALLOT ALLOW ALLOY
ALOES ALOFT ALOHA ALONE ALONG ALOOF ALOUD ALPHA ALTAR ALTER ALTOS ALUMS AMASS AMAZE AMBER AMBLE
AMEND AMENS AMINO AMISS AMITY AMONG AMPLE AMPLY AMUSE ANGEL ANGER ANGLE ANGRY ANGST ANIME ANISE
ANKLE ANNEX ANNOY ANNUL ANODE ANTES ANTIC ANTSY ANVIL AORTA APACE APART APHID APING APPLE APPLY
APRON APTLY ARBOR ARCED ARDOR AREAS ARENA ARGON ARGUE ARIAS ARISE ARMED ARMOR AROMA AROSE ARRAY
ARROW ARSON ARTSY ASHEN ASHES ASIDE ASKED ASKEW ASPEN ASPIC ASSAY ASSET ASTER ATLAS ATOLL ATOMS
ATONE ATTIC AUDIO AUDIT AUGER AUGUR AUNTS AUNTY AURAS AUTOS AVAIL AVERS AVERT AVIAN AVOID AVOWS
AWAIT AWAKE AWARD AWARE AWASH AWFUL AWOKE AXIAL AXING AXIOM AXLES AXONS AZURE BABES BACKS BACON
BADGE BADLY BAGEL BAGGY BAILS BAITS BAIZE BAKED BAKER BAKES BALED BALER BALES BALKS BALLS BALMS
BALMY BALSA BANAL BANDS BANDY BANES BANGS BANJO BANKS BARBS BARDS BARED BARES BARGE BARKS BARNS
BARON BASAL BASED BASER BASES BASIC BASIL BASIN BASIS BASKS BASTE BATCH BATED BATHE BATHS BATIK
BATON BATTY BAWDY BAWLS BAYED BAYOU BEACH BEADS BEADY BEAKS BEAMS BEANS BEARD BEARS BEAST BEATS
BECKS BEECH BEEFS BEEFY BEEPS BEERS BEETS BEFIT BEGAN BEGET BEGIN BEGUN BEIGE BEING BELAY BELCH
BELIE BELLE BELLS BELLY BELOW BELTS BENCH BENDS BERET BERGS BERMS BERRY BERTH BERYL BESET BESTS
BETAS BEVEL BEZEL BIBLE BICEP BIDED BIDES BIERS BIGOT BIKED BIKER BIKES BILGE BILKS BILLS BILLY
BINDS BINGE BINGO BIOME BIPED BIRCH BIRDS BIRTH BISON BITER BITES BITTY BLABS BLACK BLADE BLAME
BLAND BLANK BLARE BLAST BLAZE BLEAK BLEAT BLEED BLEEP BLEND BLESS BLIMP BLIND BLING BLINK BLIPS
BLISS BLITZ BLOAT BLOBS BLOCK BLOCS BLOGS BLOKE BLOND BLOOD BLOOM BLOTS BLOWN BLOWS BLUER BLUES
BLUFF BLUNT BLURB BLURS BLURT BLUSH BOARD BOARS BOAST BOATS BODED BODES BOGGY BOGUS BOILS BOLTS
BOMBS BONDS BONED BONES BONGO BONNY BONUS BOOED BOOKS BOOMS BOONS BOOST BOOTH BOOTS BOOTY BOOZE
BOOZY BORAX BORED BORES BORNE BORON BOSOM BOSSY BOTCH BOUGH BOUND BOUTS BOWED BOWEL BOWLS BOXED
BOXER BOXES BOZOS BRACE BRACT BRADS BRAES BRAGS BRAID BRAIN BRAKE BRAND BRANS BRASH BRASS BRATS
BRAVE BRAVO BRAWL BRAWN BRAYS BRAZE BREAD BREAK BREAM BREED BREWS BRIAR BRIBE BRICK BRIDE BRIEF
BRIER BRIES BRIGS BRIMS BRINE BRING BRINK BRINY BRISK BROAD BROIL BROKE BROOD BROOK BROOM BROTH
BROWN BROWS BRUIN BRUNT BRUSH BRUTE BUCKS BUDDY BUDGE BUFFS BUGGY BUGLE BUILD BUILT BULBS BULGE
BULKS BULKY BULLS BULLY BUMPS BUMPY BUNCH BUNDT BUNGS BUNKS BUNNY BUNTS BUOYS BURKA BURLY BURNS
BURNT BURPS BURRO BURRS BURST BUSES BUSHY BUSTS BUTTE BUTTS BUXOM BUYER BYLAW BYRES BYTES BYWAY
CABAL CABIN CABLE CACAO CACHE CACTI CADDY CADET CADGE CADRE CAFES CAGED CAGES CAGEY CAIRN CAKED
CAKES CALLS CALMS CALVE CAMEL CAMEO CAMPS CANAL CANDY CANED CANES CANNY CANOE CANON CANTS CAPED
CAPER CAPES CARAT CARDS CARED CARER CARES CARET CARGO CAROB CAROL CARPS CARRY CARTS CARVE CASED CASES
CASKS CASTE CASTS CATCH CATER CATTY CAULK CAUSE CAVED CAVES CAWED CEASE CEDAR CEDED CEDES CELLO
CELLS CENTS CHAFE CHAFF CHAIN CHAIR CHALK CHAMP CHANT CHAOS CHAPS CHARD CHARM CHARS CHART CHARY
CHASE CHASM CHATS CHEAP CHEAT CHECK CHEEK CHEEP CHEER CHEFS CHESS CHEST CHEWS CHEWY CHICK CHIDE
CHIEF CHILD CHILI CHILL CHIME CHIMP CHINA CHINS CHIPS CHIRP CHITS CHIVE CHOCK CHOIR CHOKE CHOMP
CHOPS CHORD CHORE CHOSE CHOWS CHUCK CHUGS CHUMP CHUMS CHUNK CHURL CHURN CHUTE CIDER CIGAR CINCH
CIRCA CITED CITES CIVIC CIVIL CLACK CLAIM CLAMP CLAMS CLANG CLANK CLANS CLAPS CLASH CLASP CLASS
CLAWS CLAYS CLEAN CLEAR CLEAT CLEFS CLEFT CLERK CLICK CLIFF CLIMB CLIME CLING CLINK CLIPS CLOAK
CLOCK CLODS CLOGS CLONE CLOPS CLOSE CLOTH CLOTS CLOUD CLOUT CLOVE CLOWN CLOYS CLUBS CLUCK CLUED
CLUES CLUMP CLUNG CLUNK COACH COALS COAST COATS COBRA COCKY COCOA CODAS CODED CODER CODES CODEX
COIFS COILS COINS COKES COLAS COLDS COLIC COLON COLOR COLTS COMAS COMBO COMBS COMES COMET COMFY
COMIC COMMA CONCH CONDO CONED CONES CONGA CONIC CONKS COOED COOKS COOLS COOPS COOTS COPED COPES
COPSE CORAL CORDS CORED CORER CORES CORGI CORKS CORNS CORNY CORPS COSTS COUCH COUGH COULD COUNT
COUPE COUPS COURT COVEN COVER COVES COVET COWED COWER COWLS COYLY CRABS CRACK CRAFT CRAGS CRAMP
CRAMS CRANE CRANK CRASH CRASS CRATE CRAVE CRAWL CRAWS CRAZE CRAZY CREAK CREAM CREDO CREED CREEK
CREEP CREPE CREPT CRESS CREST CREWS CRIBS CRICK CRIED CRIER CRIES CRIME CRIMP CRISP CROAK CROCK
CROCS CROFT CRONE CRONY CROOK CROON CROPS CROSS CROUP CROWD CROWN CROWS CRUDE CRUEL CRUET CRUMB
CRUSH CRUST CRYPT CUBBY CUBED CUBES CUBIC CUBIT CUFFS CULLS CULTS CUMIN CUPID CURBS CURDS CURED
CURES CURIO CURLS CURLY CURRY CURSE CURVE CURVY CUSHY CUSPS CUTER CYCLE CYNIC CYSTS CZARS DADDY
DAILY DAIRY DAISY DALES DALLY DAMES DAMNS DAMPS DANCE DANDY DARED DARES DARKS DARNS DARTS DATED
DATES DATUM DAUBS DAUNT DAWNS DAZED DAZES DEALS DEALT DEANS DEARS DEATH DEBAR DEBIT DEBTS DEBUG
DEBUT DECAF DECAL DECAY DECKS DECOR DECOY DECRY DEEDS DEEMS DEEPS DEFER DEIFY DEIGN DEITY DELAY
DELIS DELLS DELTA DELVE DEMON DEMOS DEMUR DENIM DENSE DENTS DEPOT DEPTH DERBY DESKS DETER DETOX
DEUCE DEVIL DIALS DIARY DICED DICES DICEY DIETS DIGIT DIKES DILLS DIMES DIMLY DINED DINER DINES
DINGO DINGS DINGY DINKY DINTS DIODE DIRGE DIRTY DISCO DISCS DISKS DITCH DITTO DITTY DIVAN DIVAS
DIVED DIVER DIVES DIVOT DIZZY DOCKS DODGE DODGY DODOS DOERS DOFFS DOGGY DOGMA DOILY DOING DOJOS
DOLED DOLES DOLLS DOLLY DOLTS DOMED DOMES DONOR DONUT DOOMS DOORS DOOZY DOPED DOPES DOPEY DORKS
DORMS DOSED DOSES DOTED DOTES DOTTY DOUBT DOUGH DOUSE DOVES DOWDY DOWEL DOWNS DOWNY DOWRY DOWSE
DOZED DOZEN DOZES DRABS DRAFT DRAGS DRAIN DRAKE DRAMA DRAMS DRANK DRAPE DRAWL DRAWN DRAWS DRAYS
DREAD DREAM DREGS DRESS DRIED DRIER DRIES DRIFT DRILL DRILY DRINK DRIPS DRIVE DROLL DRONE DROOL
DROOP DROPS DROSS DROVE DROWN DRUBS DRUGS DRUID DRUMS DRUNK DRYAD DRYER DRYLY DUCAL DUCAT DUCHY
DUCKS DUCTS DUDES DUELS DUETS DUKES DULLS DULLY DUMMY DUMPS DUMPY DUNCE DUNES DUNKS DUPED DUPES
DUSKS DUSKY DUSTS DUSTY DUVET DWARF DWELL DWELT DYERS DYING EAGER EAGLE EARLS EARLY EARNS EARTH
EASED EASEL EASES EATEN EATER EAVES EBBED EBONY EDGED EDGES EDICT EDIFY EDITS EERIE EGGED EGRET
EIDER EIGHT EJECT EKING ELAND ELATE ELBOW ELDER ELECT ELEGY ELFIN ELIDE ELITE ELOPE ELUDE ELVES
EMAIL EMBED EMBER EMCEE EMERY EMIRS EMITS EMOJI EMOTE EMPTY ENACT ENDED ENDOW ENEMY ENJOY ENNUI
ENSUE ENTER ENTRY ENVOY EPICS EPOCH EPOXY EQUAL EQUIP ERASE ERECT ERODE ERRED ERROR ERUPT ESSAY
ESTER ETHER ETHIC ETHOS EUROS EVADE EVENS EVENT EVERY EVICT EVILS EVOKE EWERS EXACT EXALT EXAMS
EXCEL EXERT EXILE EXIST EXITS EXPEL EXPOS EXTOL EXTRA EXUDE EXULT EYING EYRIE FABLE FACED FACES
FACET FACTS FADED FADES FAILS FAINT FAIRS FAIRY FAITH FAKED FAKER FAKES FALLS FALSE FAMED FANCY
FANGS FARCE FARED FARES FARMS FASTS FATAL FATED FATES FATTY FAULT FAUNA FAUNS FAVES FAVOR FAWNS
FAXED FAXES FAZED FAZES FEARS FEAST FEATS FEEDS FEELS FEIGN FEINT FELLA FELLS FELON FELTS FEMUR
FENCE FENDS FERAL FERNS FERRY FESTS FETAL FETCH FETED FETES FETID FETUS FEUDS FEVER FEWER FIBER
FIBRE FIEFS FIELD FIEND FIERY FIFES FIFTH FIFTY FIGHT FILCH FILED FILER FILES FILET FILLS FILLY
FILMS FILMY FILTH FINAL FINCH FINDS FINED FINER FINES FIRED FIRES FIRMS FIRST FIRTH FISHY FISTS
FIVES FIXED FIXER FIXES FIZZY FJORD FLACK FLAGS FLAIL FLAIR FLAKE FLAKY FLAME FLANK FLANS FLAPS
FLARE FLASH FLASK FLATS FLAWS FLAYS FLEAS FLECK FLEES FLEET FLESH FLICK FLIER FLIES FLING FLINT
FLIPS FLIRT FLITS FLOAT FLOCK FLOES FLOGS FLOOD FLOOR FLOPS FLORA FLOSS FLOUR FLOUT FLOWN FLOWS
FLUBS FLUES FLUFF FLUID FLUKE FLUKY FLUME FLUNG FLUNK FLUSH FLUTE FLYER FOALS FOAMS FOAMY FOCAL
FOCUS FOGGY FOILS FOIST FOLDS FOLIO FOLKS FOLLY FONTS FOODS FOOLS FOOTS FORAY FORCE FORDS FORGE
FORGO FORKS FORMS FORTE FORTH FORTS FORTY FORUM FOULS FOUND FOUNT FOURS FOWLS FOXED FOXES FOYER
FRACK FRAIL FRAME FRANC FRANK FRATS FRAUD FRAYS FREAK FREED FREER FREES FRESH FRETS FRIAR FRIED
FRIER FRIES FRILL FRISK FRIZZ FROCK FROGS FROND FRONT FROST FROTH FROWN FROZE FRUIT FRUMP FRYER
FUDGE FUELS FUGUE FULLY FUMED FUMES FUNDS FUNGI FUNKS FUNKY FUNNY FURLS FUROR FURRY FUSED FUSES
FUSSY FUSTY FUTON FUZZY GABLE GAFFE GAFFS GAILY GAINS GAITS GALAS GALES GALLS GAMED GAMER GAMES
GAMMA GAMUT GANGS GAOLS GAPED GAPES GARBS GASES GASPS GASSY GATED GATES GATOR GAUDY GAUGE GAUNT
GAUZE GAVEL GAWKS GAWKY GAZED GAZER GAZES GEARS GECKO GEEKS GEEKY GEESE GENES GENIE GENRE GENTS
GENUS GEODE GERMS GHOST GHOUL GIANT GIBES GIDDY GIFTS GILDS GILLS GIRDS GIRLS GIRTH GISTS GIVEN
GIVER GIVES GIZMO GLADE GLAND GLARE GLASS GLAZE GLEAM GLEAN GLENS GLIDE GLINT GLITZ GLOAT GLOBE
GLOBS GLOOM GLOOP GLORY GLOSS GLOVE GLOWS GLUED GLUES GLUEY GLUGS GLUTS GLYPH GNARL GNASH GNATS
GNAWS GNOME GOADS GOALS GOATS GODLY GOING GOLDS GOLEM GOLFS GOLLY GONER GONGS GOODS GOODY GOOEY
GOOFS GOOFY GOONS GOOSE GORED GORES GORGE GORSE GOTHS GOUGE GOURD GOWNS GRABS GRACE GRADE GRADS
GRAFT GRAIL GRAIN GRAMS GRAND GRANS GRANT GRAPE GRAPH GRASP GRASS GRATE GRAVE GRAVY GRAYS GRAZE
GREAT GREED GREEN GREET GREYS GRIDS GRIEF GRIFT GRILL GRIME GRIMY GRIND GRINS GRIPE GRIPS GRIST
GRITS GROAN GROAT GROIN GROOM GROPE GROSS GROUP GROUT GROVE GROWL GROWN GROWS GRUBS GRUEL GRUFF
GRUMP GRUNT GUANO GUARD GUAVA GUESS GUEST GUIDE GUILD GUILE GUILT GUISE GULCH GULFS GULLS GULLY
GULPS GUMBO GUMMY GUPPY GURUS GUSTO GUSTS GUSTY GUTSY GYROS HABIT HACKS HAFTS HAIKU HAILS HAIRS
HAIRY HAKES HALLS HALOS HALTS HALVE HAMMY HANDS HANDY HANGS HANKS HAPPY HARDY HARED HAREM HARES
HARKS HARMS HARPS HARPY HARRY HARSH HARTS HASPS HASTE HASTY HATCH HATED HATER HATES HAULS HAUNT
HAVEN HAVES HAVOC HAWKS HAZED HAZEL HAZES HEADS HEADY HEALS HEAPS HEARD HEARS HEART HEATH HEATS
HEAVE HEAVY HEDGE HEEDS HEELS HEFTS HEFTY HEIRS HEIST HELIX HELLO HELLS HELMS HELPS HENCE HENNA
HERBS HERDS HERON HERTZ HEWED HEXED HEXES HICKS HIDER HIDES HIGHS HIKED HIKER HIKES HILLS HILLY
HILTS HINDS HINGE HINTS HIPPO HIPPY HIRED HIRER HIRES HITCH HIVED HIVES HOARD HOARY HOBBY HOBOS
HOCKS HOIST HOLDS HOLED HOLES HOLLY HOMED HOMER HOMES HOMEY HONED HONES HONEY HONKS HONOR HOODS
HOOFS HOOKS HOOPS HOOTS HOPED HOPES HORDE HORNS HORSE HOSED HOSES HOSTS HOTEL HOTLY HOUND HOURS
HOUSE HOVEL HOVER HOWDY HOWLS HUBBY HUFFS HUFFY HUGER HULAS HULKS HULLS HUMAN HUMID HUMOR HUMPS
HUMUS HUNCH HUNKS HUNKY HUNTS HURLS HURRY HURTS HUSKS HUSKY HUTCH HYDRA HYENA HYMNS HYPED HYPER
HYPES ICIER ICILY ICING ICONS IDEAL IDEAS IDIOM IDIOT IDLED IDLER IDLES IDOLS IDYLL IGLOO IMAGE
IMBUE IMPEL IMPLY INANE INAPT INBOX INCUR INDEX INDIE INEPT INERT INFER INGOT INKED INLAY INLET
INNER INPUT INSET INTER INTRO IONIC IOTAS IRATE IRKED IRONS IRONY ISLES ISLET ISSUE ITCHY ITEMS
IVIED IVIES IVORY JACKS JADED JADES JAILS JAMBS JAMMY JAPES JAUNT JAWED JAZZY JEANS JEEPS JEERS
JELLS JELLY JERKS JERKY JESTS JETTY JEWEL JIBED JIBES JIFFY JILTS JIVED JIVES JOCKS JOINS JOINT
JOIST JOKED JOKER JOKES JOLLY JOLTS JOULE JOUST JOWLS JUDGE JUICE JUICY JUMBO JUMPS JUMPY JUNKS
JUNTA JUROR KALES KAPPA KAPUT KARMA KARTS KAYAK KAZOO KEBAB KEELS KEENS KEEPS KERBS KETCH KEYED
KHAKI KHANS KICKS KIDDO KILLS KILNS KILOS KILTS KINDS KINGS KINKS KINKY KIOSK KITED KITES KITTY
KIWIS KLUTZ KNACK KNAVE KNEAD KNEED KNEEL KNEES KNELL KNELT KNIFE KNITS KNOBS KNOCK KNOLL KNOTS
KNOWN KNOWS KOALA KOOKS KRILL KUDOS LABEL LABOR LACED LACES LACKS LADEN LADLE LAGER LAIRD LAIRS
LAITY LAKES LAMAS LAMBS LAMED LAMER LAMES LAMPS LANCE LANDS LANES LANKY LAPEL LAPSE LARCH LARDS
LARGE LARGO LARKS LARVA LASER LASSO LASTS LATCH LATER LATEX LATHE LATHS LATTE LAUDS LAUGH LAVAS
LAWNS LAXLY LAYER LAZED LAZES LEACH LEADS LEAFS LEAFY LEAKS LEAKY LEANS LEANT LEAPS LEAPT LEARN
LEASE LEASH LEAST LEAVE LEDGE LEECH LEEKS LEERS LEERY LEFTS LEFTY LEGAL LEGGY LEGIT LEMMA LEMON LEMUR
LENDS LEPER LEVEE LEVEL LEVER LIARS LIBEL LICKS LIEGE LIENS LIFER LIFTS LIGHT LIKED LIKEN LIKES
LILAC LILTS LIMBO LIMBS LIMED LIMES LIMIT LIMOS LIMPS LINED LINEN LINER LINES LINGO LINKS LINTS
LIONS LIPID LIRAS LISPS LISTS LITER LITHE LITRE LIVED LIVEN LIVER LIVES LIVID LLAMA LOADS LOAFS
LOAMS LOAMY LOANS LOATH LOBBY LOBED LOBES LOCAL LOCHS LOCKS LOCUS LODES LODGE LOFTS LOFTY LOGIC
LOGIN LOGOS LOINS LOLLS LOLLY LONER LONGS LOOKS LOOMS LOONS LOONY LOOPS LOOPY LOOSE LOOTS LOPED
LOPES LORDS LORRY LOSER LOSES LOSSY LOTTO LOTUS LOUSE LOUSY LOUTS LOVED LOVER LOVES LOWED LOWER
LOWLY LOYAL LUCID LUCKS LUCKY LUCRE LUGES LULLS LUMEN LUMPS LUMPY LUNAR LUNCH LUNGE LUNGS LUPIN
LURCH LURED LURES LURID LURKS LUSTS LUSTY LUTES LYING LYMPH LYRES LYRIC MACAW MACES MACHO MACRO
MADAM MADLY MAFIA MAGES MAGIC MAGMA MAIDS MAILS MAIMS MAINS MAIZE MAJOR MAKER MAKES MALES MALLS
MALTS MALTY MAMAS MAMBO MAMMA MANES MANGE MANGO MANGY MANIA MANIC MANLY MANNA MANOR MANSE MAPLE
MARCH MARES MARKS MARRY MARSH MARTS MASKS MASON MASTS MATCH MATED MATES MATEY MATHS MATTE MAULS
MAUVE MAXED MAXIM MAYBE MAYOR MAZES MEADS MEALS MEALY MEANS MEANT MEATS MEATY MEDAL MEDIA MEDIC
MEETS MELDS MELEE MELON MELTS MEMES MEMOS MENDS MENUS MEOWS MERCY MERGE MERIT MERRY MESAS MESSY
METAL METED METER METES METRE METRO MEWED MEWLS MICRO MIDGE MIDST MIGHT MIKES MILES MILKS MILKY
MILLS MIMED MIMES MIMIC MINCE MINDS MINED MINER MINES MINIM MINIS MINKS MINOR MINTS MINTY MINUS
MIRED MIRES MIRTH MISER MISTS MISTY MITER MITES MITRE MITTS MIXED MIXER MIXES MOANS MOATS MOCHA
MOCKS MODAL MODEL MODEM MODES MOGUL MOIST MOLAR MOLDS MOLDY MOLES MOLTS MOMMY MONEY MONKS MONTH
MOOCH MOODS MOODY MOOED MOONS MOORS MOOSE MOOTS MOPED MOPES MORAL MORAY MOREL MORES MORON MORPH
MOSEY MOSSY MOTEL MOTES MOTHS MOTIF MOTOR MOTTO MOULD MOULT MOUND MOUNT MOURN MOUSE MOUSY MOUTH
MOVED MOVER MOVES MOVIE MOWED MOWER MUCKS MUCKY MUCUS MUDDY MUFFS MUGGY MULCH MULES MULLS MUMMY
MUNCH MURAL MURKY MUSED MUSES MUSHY MUSIC MUSKS MUSKY MUSTS MUSTY MUTED MUTES MUTTS MYRRH MYTHS
NACHO NADIR NAILS NAIVE NAKED NAMED NAMES NANNY NAPES NAPPY NASAL NASTY NATAL NATTY NAVAL NAVEL
NAVES NEARS NECKS NEEDS NEEDY NEIGH NEONS NERDS NERDY NERVE NERVY NESTS NEVER NEWER NEWLY NEWSY
NEWTS NEXUS NICER NICHE NICKS NIECE NIFTY NIGHT NINES NINJA NINNY NINTH NIPPY NIXED NOBLE NOBLY
NODAL NODES NOISE NOISY NOMAD NOOKS NOONS NOOSE NORMS NORTH NOSED NOSES NOSEY NOTCH NOTED NOTES
NOUNS NOVAS NOVEL NUDES NUDGE NUKES NULLS NUMBS NURSE NUTTY NYLON NYMPH OAKEN OARED OASES OASIS
OATHS OBESE OBEYS OBOES OCCUR OCEAN OCHER OCHRE OCTAL OCTET ODDER ODDLY ODORS ODOUR OFFAL OFFER
OFTEN OGLED OGLES OGRES OILED OINKS OKAPI OKAYS OLDEN OLDER OLDIE OLIVE OMEGA OMENS OMITS ONION
ONSET OOMPH OOZED OOZES OPALS OPENS OPERA OPINE OPIUM OPTED OPTIC ORALS ORATE ORBIT ORCAS ORDER
ORGAN OSIER OTHER OTTER OUGHT OUNCE OUSTS OUTDO OUTED OUTER OVALS OVARY OVENS OVERS OVERT OVOID
OWING OWLET OWNED OWNER OXBOW OXIDE OZONE PACED PACER PACES PACKS PACTS PADDY PADRE PAEAN PAGAN
PAGED PAGER PAGES PAILS PAINS PAINT PAIRS PALED PALER PALES PALLS PALMS PALSY PANDA PANEL PANES
PANGS PANIC PANKO PANSY PANTS PAPAL PAPAS PAPER PARCH PARED PARES PARKA PARKS PARRY PARSE PARTS
PARTY PASSE PASTA PASTE PASTS PASTY PATCH PATES PATHS PATIO PATSY PATTY PAUSE PAVED PAVER PAVES
PAWED PAWNS PAYEE PAYER PEACE PEACH PEAKS PEAKY PEALS PEARL PEARS PEATS PEATY PECAN PECKS PEDAL
PEEKS PEELS PEEPS PEERS PEEVE PELTS PENAL PENCE PENNE PENNY PEONS PEONY PEPPY PERCH PERIL PERKS
PERKY PERMS PESKY PESOS PESTO PESTS PETAL PETER PETTY PHASE PHONE PHONY PHOTO PIANO PICKS PICKY
PIECE PIERS PIETY PIGGY PIKES PILAF PILED PILES PILLS PILOT PINCH PINED PINES PINEY PINGS PINKS
PINKY PINTO PINTS PINUP PIOUS PIPED PIPER PIPES PIPIT PIQUE PISTE PITAS PITCH PITHY PITON PIVOT
PIXEL PIXIE PIZZA PLACE PLAID PLAIN PLAIT PLANE PLANK PLANS PLANT PLATE PLAYS PLAZA PLEAD PLEAS
PLEAT PLIED PLIES PLINK PLODS PLONK PLOPS PLOTS PLOWS PLOYS PLUCK PLUGS PLUMB PLUME PLUMP PLUMS
PLUNK PLUSH POACH POCKS PODGY POEMS POETS POINT POISE POKED POKER POKES POKEY POLAR POLED POLES
POLIO POLKA POLLS POLOS POLYP PONDS PONGS POOCH POOLS POPES POPPY PORCH PORED PORES PORKY PORTS
POSED POSER POSES POSIT POSSE POSTS POTTY POUCH POUND POURS POUTS POUTY POWER PRAMS PRANG PRANK
PRATE PRAWN PRAYS PREEN PREPS PRESS PREYS PRICE PRICK PRIDE PRIED PRIES PRIGS PRIME PRIMP PRINT
PRIOR PRISE PRISM PRIVY PRIZE PROBE PRODS PROFS PROMO PROMS PRONE PRONG PROOF PROPS PROSE PROUD
PROVE PROWL PROWS PROXY PRUDE PRUNE PSALM PUCKS PUDGE PUDGY PUFFS PUFFY PULLS PULPS PULPY PULSE
PUMAS PUMPS PUNCH PUNKS PUNNY PUNTS PUPAE PUPAS PUPIL PUPPY PUREE PURER PURGE PURRS PURSE PUSHY
PUTTS PUTTY PYGMY PYLON PYRES QUACK QUADS QUAFF QUAIL QUAKE QUALM QUARK QUART QUASH QUASI QUAYS
QUEEN QUEER QUELL QUERY QUEST QUEUE QUICK QUIET QUIFF QUILL QUILT QUIPS QUIRE QUIRK QUITE QUITS
QUOTA QUOTE QUOTH RABBI RABID RACED RACER RACES RACKS RADAR RADII RADIO RADON RAFTS RAGED RAGES
RAIDS RAILS RAINS RAINY RAISE RAJAH RAKED RAKES RALLY RAMEN RAMPS RANCH RANDY RANGE RANGY RANKS
RANTS RAPID RARER RASPS RASPY RATED RATES RATIO RATTY RAVED RAVEL RAVEN RAVER RAVES RAWER RAYED
RAYON RAZED RAZES RAZOR REACH REACT READS READY REALM REAMS REAPS REARM REARS REBAR REBEL REBUT
RECAP RECUR RECUT REDID REEDS REEDY REEFS REEKS REELS REEVE REFER REFIT REGAL REHAB REIGN REINS
RELAX RELAY RELIC REMIT REMIX RENAL RENDS RENEW RENTS REPAY REPEL REPLY RERAN RERUN RESET RESIN
RESIT RESTS RETCH RETIE RETRO RETRY REUSE REVEL REVUE RHEAS RHINO RHYME RICES RIDER RIDES RIDGE
RIFFS RIFLE RIFTS RIGHT RIGID RIGOR RILED RILES RIMES RINDS RINGS RINKS RINSE RIOTS RIPEN RIPER
RISEN RISER RISES RISKS RISKY RITES RITZY RIVAL RIVEN RIVER RIVET ROACH ROADS ROAMS ROANS ROARS
ROAST ROBED ROBES ROBIN ROBOT ROCKS ROCKY RODEO ROGUE ROILS ROLES ROLLS ROMPS ROOFS ROOKS ROOMS
ROOMY ROOST ROOTS ROPED ROPES ROSES ROSIN ROTAS ROTOR ROUGE ROUGH ROUND ROUSE ROUST ROUTE ROUTS
ROVED ROVER ROVES ROWAN ROWDY ROWED ROWER ROYAL RUBLE RUDDY RUDER RUFFS RUGBY RUING RUINS RULED
RULER RULES RUMBA RUMMY RUMOR RUMPS RUNES RUNGS RUNIC RUNNY RUNTS RUPEE RURAL RUSES RUSKS RUSTS
RUSTY SABER SABLE SABRE SACKS SADLY SAFER SAFES SAGAS SAGES SAGGY SAILS SAINT SAKES SALAD SALES
SALLY SALON SALSA SALTS SALTY SALVE SALVO SAMBA SANDS SANDY SANER SAPPY SARIS SASSY SATED SATES
SATIN SATYR SAUCE SAUCY SAUNA SAUTE SAVED SAVER SAVES SAVOR SAVVY SAWED SAXES SCABS SCALD SCALE
SCALP SCALY SCAMP SCAMS SCANS SCANT SCARE SCARF SCARP SCARS SCARY SCATS SCENE SCENT SCION SCOFF
SCOLD SCONE SCOOP SCOOT SCOPE SCORE SCORN SCOUR SCOUT SCOWL SCOWS SCRAM SCRAP SCREE SCREW SCRIP
SCRUB SCRUM SCUBA SCUDS SCUFF SCULL SCUMS SEALS SEAMS SEAMY SEARS SEATS SECTS SEDAN SEDGE SEEDS
SEEDY SEEKS SEEMS SEEPS SEERS SEGUE SEIZE SELLS SEMIS SENDS SENSE SEPAL SEPIA SERFS SERGE SERIF
SERUM SERVE SERVO SETUP SEVEN SEVER SEWED SEWER SEXES SHACK SHADE SHADY SHAFT SHAGS SHAHS SHAKE
SHAKY SHALE SHALL SHALT SHAME SHAMS SHANK SHAPE SHARD SHARE SHARK SHARP SHAVE SHAWL SHEAF SHEAR
SHEDS SHEEN SHEEP SHEER SHEET SHEIK SHELF SHELL SHIED SHIER SHIES SHIFT SHILL SHIMS SHINE SHINS
SHINY SHIPS SHIRE SHIRK SHIRT SHOAL SHOCK SHOES SHONE SHOOK SHOOS SHOOT SHOPS SHORE SHORN SHORT
SHOTS SHOUT SHOVE SHOWN SHOWS SHOWY SHRED SHREW SHRUB SHRUG SHUCK SHUNS SHUNT SHUSH SHUTS SHYER
SHYLY SIDED SIDES SIDLE SIEGE SIEVE SIFTS SIGHS SIGHT SIGMA SIGNS SILKS SILKY SILLS SILLY SILOS
SILTS SILTY SINCE SINES SINEW SINGE SINGS SINKS SINUS SIRED SIREN SIRES SISAL SITAR SITED SITES
SIXES SIXTH SIXTY SIZED SIZES SKATE SKEIN SKEWS SKIDS SKIED SKIER SKIES SKIFF SKILL SKIMP SKIMS
SKINK SKINS SKIPS SKIRT SKITS SKULK SKULL SKUNK SLABS SLACK SLAGS SLAIN SLAKE SLAMS SLANG SLANT
SLAPS SLASH SLATE SLATS SLAVE SLAYS SLEDS SLEEK SLEEP SLEET SLEPT SLEWS SLICE SLICK SLIDE SLIME
SLIMS SLIMY SLING SLINK SLIPS SLITS SLOBS SLOES SLOGS SLOOP SLOPE SLOPS SLOSH SLOTH SLOTS SLOWS
SLUGS SLUMP SLUMS SLUNG SLUNK SLURP SLURS SLUSH SLYER SLYLY SMACK SMALL SMART SMASH SMEAR SMELL
SMELT SMILE SMIRK SMITE SMITH SMOCK SMOKE SMOKY SMOTE SMUTS SNACK SNAFU SNAGS SNAIL SNAKE SNAKY
SNAPS SNARE SNARK SNARL SNEAK SNEER SNIDE SNIFF SNIPE SNIPS SNOBS SNOOP SNORE SNORT SNOTS SNOUT
SNOWS SNOWY SNUBS SNUCK SNUFF SOAKS SOAPS SOAPY SOARS SOBER SOCKS SODAS SOFAS SOFTY SOGGY SOILS
SOLAR SOLED SOLES SOLID SOLOS SOLVE SONAR SONGS SONIC SOOTY SOPPY SORES SORRY SORTS SOULS SOUND
SOUPS SOUPY SOURS SOUSE SOUTH SOWED SOWER SPACE SPADE SPAMS SPANK SPANS SPARE SPARK SPARS SPASM
SPATE SPATS SPAWN SPAYS SPEAK SPEAR SPECK SPECS SPEED SPELL SPELT SPEND SPENT SPERM SPEWS SPICE
SPICY SPIED SPIEL SPIES SPIKE SPIKY SPILL SPILT SPINE SPINS SPINY SPIRE SPITE SPITS SPLAT SPLAY
SPLIT SPOIL SPOKE SPOOF SPOOK SPOOL SPOON SPORE SPORT SPOTS SPOUT SPRAT SPRAY SPREE SPRIG SPUDS
SPUME SPURN SPURS SPURT SQUAB SQUAD SQUAT SQUIB SQUID STABS STACK STAFF STAGE STAGS STAID STAIN
STAIR STAKE STALE STALK STALL STAMP STAND STANK STARE STARK STARS START STASH STATE STATS STAVE
STAYS STEAD STEAK STEAL STEAM STEED STEEL STEEP STEER STEIN STEMS STENT STEPS STERN STEWS STICK
STIES STIFF STILE STILL STILT STING STINK STINT STIRS STOAT STOCK STOIC STOKE STOLE STOMP STONE
STONY STOOD STOOL STOOP STOPS STORE STORK STORM STORY STOUT STOVE STOWS STRAP STRAW STRAY STREP
STREW STRIP STROP STRUM STRUT STUBS STUCK STUDS STUDY STUFF STUMP STUNG STUNK STUNS STUNT STYLE
SUAVE SUCKS SUDSY SUEDE SUGAR SUING SUITE SUITS SULKS SULKY SULLY SUMAC SUMPS SUNNY SUNUP SUPER
SURER SURFS SURGE SURLY SUSHI SWABS SWAGS SWAIN SWAMI SWAMP SWANK SWANS SWAPS SWARD SWARM SWATH
SWATS SWAYS SWEAR SWEAT SWEDE SWEEP SWEET SWELL SWEPT SWIFT SWIGS SWILL SWIMS SWINE SWING SWIPE
SWIRL SWISH SWOON SWOOP SWORD SWORE SWORN SWUNG SYLPH SYNCS SYNOD SYNTH SYRUP TABBY TABLE TABOO
TACIT TACKS TACKY TACOS TAFFY TAILS TAINT TAKEN TAKER TAKES TALES TALKS TALLY TALON TAMED TAMER
TAMES TAMPS TANGO TANGS TANGY TANKS TANSY TAPAS TAPED TAPER TAPES TAPIR TARDY TARES TARNS TAROS
TAROT TARPS TARRY TARTS TASKS TASTE TASTY TATER TATTY TAUNT TAUPE TAWNY TAXED TAXES TAXIS TEACH
TEALS TEAMS TEARS TEARY TEASE TEATS TECHS TEDDY TEEMS TEENS TEENY TEETH TELEX TELLS TELLY TEMPO
TEMPS TEMPT TENCH TENDS TENET TENON TENOR TENSE TENTH TENTS TEPEE TEPID TERMS TERNS TERSE TESTS
TESTY TEXTS THANK THAWS THEFT THEIR THEME THERE THESE THETA THICK THIEF THIGH THINE THING THINK
THINS THIRD THONG THORN THOSE THREE THREW THROB THROW THRUM THUDS THUGS THUMB THUMP THYME TIARA
TIBIA TICKS TIDAL TIDED TIDES TIERS TIFFS TIGER TIGHT TILDE TILED TILER TILES TILLS TILTH TILTS
TIMED TIMER TIMES TIMID TINES TINGE TINGS TINNY TINTS TIPSY TIRED TIRES TITAN TITHE TITLE TIZZY
TOADS TOADY TOAST TODAY TODDY TOFFS TOGAS TOILS TOKEN TOLLS TOMBS TOMES TONAL TONED TONER TONES
TONGS TONIC TONNE TOOLS TOOTH TOOTS TOPAZ TOPIC TORCH TORSO TORTE TORTS TORUS TOTAL TOTED TOTEM
TOTES TOUCH TOUGH TOURS TOUTS TOWED TOWEL TOWER TOWNS TOXIC TOXIN TOYED TRACE TRACK TRACT TRADE
TRAIL TRAIN TRAIT TRAMP TRAMS TRAPS TRASH TRAWL TRAYS TREAD TREAT TREED TREES TREKS TREND TRESS
TRIAD TRIAL TRIBE TRICE TRICK TRIED TRIER TRIES TRIKE TRILL TRIMS TRIOS TRIPE TRIPS TRITE TROLL
TROMP TROOP TROPE TROTH TROTS TROUT TROVE TRUCE TRUCK TRUER TRULY TRUMP TRUNK TRUSS TRUST TRUTH
TRYST TSARS TUBAS TUBBY TUBER TUBES TUCKS TUFTS TULIP TULLE TUMMY TUMOR TUNAS TUNED TUNER TUNES
TUNIC TURBO TURFS TURNS TUSKS TUTOR TUTUS TUXES TWAIN TWANG TWEAK TWEED TWEET TWERP TWICE TWIGS
TWILL TWINE TWINS TWIRL TWIST TWITS TYING TYKES TYPED TYPES TYPOS TYRES UDDER ULCER ULNAS ULTRA
UMBER UMBRA UNARM UNBAR UNBOX UNCAP UNCLE UNCUT UNDER UNDID UNDUE UNFED UNFIT UNIFY UNION UNITE
UNITS UNITY UNLIT UNMET UNPIN UNSET UNTIE UNTIL UNWED UNZIP UPEND UPPED UPPER UPSET URBAN URGED
URGES URINE USAGE USERS USHER USING USUAL USURP USURY UTTER VAGUE VALES VALET VALID VALOR VALUE
VALVE VAMPS VANES VAPES VAPID VAPOR VASES VAULT VAUNT VEERS VEGAN VEILS VEINS VENAL VENDS VENOM
VENTS VENUE VERBS VERGE VERSE VERVE VESTS VETCH VEXED VEXES VIALS VIBES VICAR VICES VIDEO VIEWS
VIGIL VIGOR VILER VILLA VINES VINYL VIOLA VIOLS VIPER VIRAL VIRUS VISAS VISES VISIT VISOR VISTA
VITAL VIVID VIXEN VOCAL VODKA VOGUE VOICE VOIDS VOILA VOLES VOLTS VOMIT VOTED VOTER VOTES VOUCH
VOWED VOWEL VYING WACKY WADED WADER WADES WAFER WAFTS WAGED WAGER WAGES WAGON WAIFS WAILS WAIST
WAITS WAIVE WAKED WAKEN WAKES WALKS WALLS WALTZ WANDS WANED WANES WANTS WARDS WARES WARMS WARNS
WARPS WARTS WARTY WASPS WASTE WATCH WATER WATTS WAVED WAVER WAVES WAXED WAXEN WAXES WEALS WEANS
WEARS WEARY WEAVE WEDGE WEEDS WEEDY WEEKS WEEPS WEEPY WEFTS WEIGH WEIRD WEIRS WELDS WELLS WELLY
WELTS WENDS WHACK WHALE WHAMS WHARF WHEAT WHEEL WHELK WHELP WHERE WHETS WHICH WHIFF WHILE WHIMS
WHINE WHINY WHIPS WHIRL WHIRS WHISK WHIST WHITE WHITS WHIZZ WHOLE WHOOP WHORL WHOSE WICKS WIDEN
WIDER WIDOW WIDTH WIELD WIKIS WILDS WILES WILLS WILTS WIMPS WIMPY WINCE WINCH WINDS WINDY WINED
WINES WINGS WINKS WIPED WIPER WIPES WIRED WIRES WISER WISPS WISPY WITCH WITTY WIVES WOKEN WOLFS
WOMAN WOMBS WOMEN WONKS WONKY WOODS WOODY WOOED WOOER WOOFS WOOLS WOOLY WOOZY WORDS WORDY WORKS
WORLD WORMS WORMY WORRY WORSE WORST WORTH WOULD WOUND WOVEN WOWED WRACK WRAPS WRATH WREAK WRECK
WRENS WREST WRING WRIST WRITE WRITS WRONG WROTE WRUNG WRYLY XENON YACHT YAHOO YANKS YARDS YARNS
YAWLS YAWNS YEARN YEARS YEAST YELLS YELPS YETIS YIELD YIKES YODEL YOGIS YOKED YOKEL YOKES YOLKS
YOUNG YOURS YOUTH YOWLS YUCCA YUCKY YUMMY YURTS ZEBRA ZEROS ZESTS ZESTY ZILCH ZINCS ZINGS ZIPPY
ZONAL ZONED ZONES ZOOMS
