AAH ABS ACE ACT ADD ADO ADS AFT AGE AGO AHA AID AIL AIM AIR ALB ALE ALL ALP ALT AMP AND ANT ANY APE
APP APT ARC ARE ARK ARM ART ASH ASK ASP ASS ATE AUK AUX AVE AWE AWL AWN AXE AYE BAA BAD BAG BAH BAN
BAP BAR BAT BAY BED BEE BEG BET BEY BIB BID BIG BIN BIO BIT BIZ BOA BOB BOD BOG BOO BOP BOT BOW BOX
BOY BRA BRO BUB BUD BUG BUM BUN BUR BUS BUT BUY BYE CAB CAD CAM CAN CAP CAR CAT CAW CAY CHI COB COD
COG CON COO COP COT COW COX COY CRY CUB CUD CUE CUM CUP CUR CUT DAB DAD DAM DAY DEB DEN DEW DID DIE
DIG DIM DIN DIP DOB DOC DOE DOG DON DOT DRY DUB DUD DUE DUG DUH DUN DUO DYE EAR EAT EBB EEK EEL EGG
EGO EKE ELF ELK ELL ELM EMO EMU END EON ERA ERE ERG ERR ETA EVE EWE EYE FAB FAD FAN FAR FAT FAX FAY
FED FEE FEN FEW FEY FEZ FIB FIE FIG FIN FIR FIT FIX FLU FLY FOB FOE FOG FOP FOR FOX FRO FRY FUG FUN
FUR GAB GAD GAG GAL GAP GAR GAS GAY GEE GEL GEM GET GIG GIN GIT GNU GOB GOD GOO GOT GUM GUN GUT GUV
GUY GYM HAD HAG HAM HAP HAS HAT HAW HAY HEM HEN HEP HER HEW HEX HEY HID HIE HIM HIP HIS HIT HOB HOD
HOE HOG HON HOP HOT HOW HUB HUE HUG HUH HUM HUT ICE ICY IDS IFS ILK ILL IMP INK INN ION IRE IRK ISM
ITS IVY JAB JAG JAM JAR JAW JAY JET JIB JIG JOB JOG JOT JOY JUG JUT KEG KEN KEY KID KIN KIP KIT LAB
LAC LAD LAG LAM LAP LAT LAV LAW LAX LAY LEA LED LEE LEG LEI LET LIB LID LIE LIP LIT LOB LOG LOO LOP
LOT LOW LOX LUG LYE MAC MAD MAG MAM MAN MAP MAR MAT MAW MAX MAY MEH MEN MET MEW MIC MID MIX MOB MOD
MOM MOO MOP MOW MUD MUG MUM NAB NAE NAG NAH NAP NAY NEE NET NEW NIB NIL NIP NIT NIX NOB NOD NON NOR
NOT NOW NTH NUB NUN NUT OAF OAK OAR OAT OBI OCH ODD ODE OFF OFT OHM OHO OHS OIK OIL OLD OLE ONE OOH
OPE OPS OPT ORB ORC ORE ORG OUR OUT OVA OWE OWL OWN PAD PAH PAL PAN PAP PAR PAS PAT PAW PAY PEA PEE
PEG PEN PEP PER PET PEW PHI PIC PIE PIG PIN PIP PIT PIX PLY POD POI POM POO POP POT POW POX PRO PRY
PSI PUB PUD PUG PUN PUP PUS PUT PYX QTY QUA RAD RAG RAH RAM RAN RAP RAT RAW RAY REC RED REF REP REV
RHO RIB RID RIG RIM RIP ROB ROD ROE ROT ROW RUB RUE RUG RUM RUN RUT RYE SAC SAD SAG SAP SAT SAW SAX
SAY SEA SEC SEE SET SEW SEX SHE SHY SIC SIM SIN SIP SIR SIS SIT SIX SKA SKI SKY SLY SOB SOD SOL SON
SOP SOT SOU SOW SOY SPA SPY STY SUB SUE SUM SUN SUP TAB TAD TAG TAM TAN TAP TAR TAT TAU TAX TEA TEE
TEN THE THY TIC TIE TIN TIP TIT TOE TOG TOM TON TOO TOP TOR TOT TOW TOY TRY TUB TUG TUM TUN TUT TUX
TWO UGH UMP UNI UPS URN USE VAC VAN VAT VEG VET VEX VIA VIE VIM VOW WAD WAG WAN WAR WAS WAX WAY WEB
WED WEE WEN WET WHO WHY WIG WIN WIT WIZ WOE WOK WON WOO WOT WOW WRY YAK YAM YAP YAW YEA YEN YEP YER
YES YET YEW YIN YIP YOB YON YOU YOW YRS YUK YUM YUP ZAP ZED ZEN ZIP ZIT ZOO

ABBE ABED ABET ABLE ABLY ABUT ACED ACES ACHE ACHY ACID ACME ACNE ACRE ACTS ADDS ADZE AFAR AGAR AGED
AGES AGOG AGUE AHEM AHOY AIDE AIDS AILS AIMS AIRS AIRY AJAR AKIN ALAS ALBS ALES ALGA ALLY ALMS ALOE
ALPS ALSO ALTO ALTS ALUM AMEN AMID AMMO AMOK AMPS ANAL ANEW ANKH ANON ANTE ANTI ANTS ANUS APED APES
APEX APPS APSE AQUA ARCH ARCS AREA ARES ARIA ARID ARKS ARMS ARMY ARTS ARTY ARUM ASAP ASHY ASKS ASPS
ATOM ATOP AUKS AUNT AURA AUTO AVER AVID AVOW AWAY AWED AWES AWLS AWNS AWRY AXED AXES AXIS AXLE AXON
AYAH AYES BAAS BABE BABY BACK BADE BAGS BAHT BAIL BAIT BAKE BALD BALE BALK BALL BALM BAND BANE BANG
BANI BANK BANS BAPS BARB BARD BARE BARF BARK BARN BARS BASE BASH BASK BASS BAST BATE BATH BATS BAUD
BAWD BAWL BAYS BEAD BEAK BEAM BEAN BEAR BEAT BEAU BECK BEDS BEEF BEEN BEEP BEER BEES BEET BEGS BELL
BELT BEND BENT BERG BERK BERM BEST BETA BETS BEVY BEYS BIAS BIBS BIDE BIDS BIER BIFF BIKE BILE BILK
BILL BIND BINS BIOG BIOL BIOS BIRD BITE BITS BLAB BLAG BLAH BLAT BLED BLEW BLIP BLOB BLOC BLOG BLOT
BLOW BLUE BLUR BOAR BOAS BOAT BOBS BOCK BODE BODS BODY BOGA BOGS BOIL BOLA BOLD BOLE BOLL BOLT BOMB
BOND BONE BONG BONK BONY BOOB BOOK BOOM BOON BOOR BOOS BOOT BOPS BORE BORN BOSH BOSS BOTH BOTS BOUT
BOWL BOWS BOXY BOYS BOZO BRAD BRAE BRAG BRAN BRAS BRAT BRAY BRED BREW BRIE BRIG BRIM BROS BROW BUBO
BUBS BUCK BUDS BUFF BUGS BULB BULK BULL BUMF BUMP BUMS BUNG BUNK BUNS BUNT BUOY BURG BURL BURN BURP
BURR BURS BURY BUSH BUSK BUSS BUST BUSY BUTS BUTT BUYS BUZZ BYES BYRE BYTE CABS CADS CAFE CAFF CAGE
CAKE CALF CALK CALL CALM CAME CAMP CAMS CANE CANS CANT CAPE CAPO CAPS CAPT CARD CARE CARP CARS CART
CASE CASH CASK CAST CATS CAVE CAWS CAYS CECA CEDE CELL CENT CERT CHAD CHAP CHAR CHAT CHEF CHEM CHEW
CHGE CHIC CHIN CHIP CHIS CHIT CHOC CHOP CHOW CHUB CHUG CHUM CIAO CINE CITE CITY CLAD CLAM CLAN CLAP
CLAW CLAY CLEF CLEW CLIP CLOD CLOG CLOP CLOT CLOY CLUB CLUE COAL COAT COAX COBS COCA COCK COCO CODA
CODE CODS COED COGS COHO COIF COIL COIN COIR COKE COLA COLD COLS COLT COMA COMB COME COMM COMP CONE
CONK CONS CONY COOK COOL COOP COOS COOT COPE COPS COPY CORD CORE CORK CORM CORN COSH COST COTE COTS
COUP COVE COWL COWS COZY CRAB CRAG CRAM CRAP CRAW CRAY CRED CREW CRIB CROP CROW CRUD CRUX CUBE CUBS
CUDS CUED CUES CUFF CULL CULT CUMS CUPS CURB CURD CURE CURL CURS CURT CUSP CUSS CUTE CUTS CYAN CYST
CZAR DABS DACE DADO DADS DAFT DAGS DAIS DALE DAME DAMN DAMP DAMS DANG DANK DARE DARK DARN DART DASH
DATA DATE DAUB DAWN DAYS DAZE DDED DEAD DEAF DEAL DEAN DEAR DEBS DEBT DECK DEED DEEM DEEP DEER DEFT
DEFY DELI DELL DEMO DENS DENT DENY DERV DESK DEWY DHOW DIAL DIBS DICE DICK DIDO DIED DIES DIET DIFF
DIGS DIKE DILL DIME DIMS DINE DING DINK DINS DINT DIPS DIRE DIRK DIRT DISC DISH DISK DIST DITZ DIVA
DIVE DOBS DOCK DOCS DODO DOER DOES DOFF DOGE DOGS DOLE DOLL DOLT DOME DONA DONE DONG DONS DOOM DOOR
DOPA DOPE DORK DORM DORY DOSE DOSH DOSS DOST DOTE DOTH DOTS DOUR DOVE DOWN DOZE DOZY DRAB DRAG DRAM
DRAT DRAW DRAY DREW DRIP DROP DRUB DRUG DRUM DRYS DUAL DUBS DUCK DUCT DUDE DUDS DUEL DUES DUET DUFF
DUKE DULL DULY DUMB DUMP DUNE DUNG DUNK DUNS DUOS DUPE DUSK DUST DUTY DYED DYER DYES EACH EARL EARN
EARS EASE EAST EASY EATS EAVE EBBS ECCL ECHO ECOL ECON ECRU ECUS EDDY EDGE EDGY EDIT EDUC EELS EFFS
EGAD EGGS EGOS EKED EKES ELAN ELEV ELKS ELLS ELMS ELSE EMFS EMIR EMIT EMOS EMUS ENDS ENVY EONS EPEE
EPIC ERAS ERGO ERGS ERRS ERST ESPY ETAS ETCH EURO EVEN EVER EVES EVIL EWER EWES EXAM EXEC EXES EXIT
EXPO EYED EYES FACE FACT FADE FADS FAFF FAIL FAIN FAIR FAKE FALL FAME FANG FANS FARE FARM FARO FART
FAST FATE FATS FAUN FAVE FAWN FAYS FAZE FEAR FEAT FEDS FEED FEEL FEES FEET FELL FELT FEND FENS FERN
FESS FEST FETA FETE FEUD FIAT FIBS FIEF FIFE FIGS FILE FILL FILM FILO FIND FINE FINK FINS FIRE FIRM
FIRS FISH FIST FITS FIVE FIZZ FLAB FLAG FLAK FLAN FLAP FLAT FLAW FLAX FLAY FLEA FLED FLEE FLEW FLEX
FLIP FLIT FLOE FLOG FLOP FLOW FLUB FLUE FLUX FOAL FOAM FOBS FOES FOGS FOGY FOIL FOLD FOLK FOLL FOND
FONT FOOD FOOL FOOT FOPS FORA FORD FORE FORK FORM FORT FOUL FOUR FOWL FOXY FRAG FRAT FRAY FREE FRET
FRIG FROG FROM FUEL FULL FUME FUMS FUMY FUND FUNK FURL FURN FURS FURY FUSE FUSS FUTZ FUZZ GABS GADS
GAFF GAGA GAGS GAIN GAIT GALA GALE GALL GALS GAME GAMY GANG GAPE GAPS GARB GARS GASH GASP GATE GAVE
GAWD GAWK GAWP GAYS GAZE GEAR GEED GEEK GEES GELD GELS GEMS GENE GENS GENT GERM GETS GHAT GHEE GIBE
GIFT GIGS GILD GILL GILT GIMP GINS GIRD GIRL GIRO GIRT GIST GITE GITS GIVE GLAD GLAM GLEE GLEN GLIB
GLOB GLOP GLOW GLUE GLUM GLUT GNAT GNAW GNUS GOAD GOAL GOAT GOBS GODS GOER GOES GOLD GOLF GONE GONG
GONK GOOD GOOF GOON GOOP GORE GORP GORY GOSH GOTH GOUT GOWN GRAB GRAD GRAM GRAN GRAY GREP GREW GREY
GRID GRIM GRIN GRIP GRIT GROG GROK GROW GRUB GRUE GUFF GULF GULL GULP GUMS GUNK GUNS GURU GUSH GUST
GUTS GUVS GUYS GYMS GYRO GYVE HACK HAFT HAGS HAIL HAIR HAJJ HAKE HALE HALF HALL HALO HALT HAMS HAND
HANG HANK HARD HARE HARK HARM HARP HART HASH HASP HAST HATE HATH HATS HAUL HAVE HAWK HAWS HAYS HAZE
HAZY HEAD HEAL HEAP HEAR HEAT HECK HEED HEEL HEFT HEIR HELD HELL HELM HELP HEME HEMP HEMS HENS HERB
HERD HERE HERO HERS HEWS HGWY HICK HIDE HIED HIES HIGH HIKE HILL HILT HIMS HIND HING HINT HIPS HIRE
HISS HIST HITS HIVE HIYA HOAX HOBO HOBS HOCK HODS HOED HOER HOES HOGS HOKE HOLD HOLE HOLS HOLY HOME
HONE HONK HONS HOOD HOOF HOOK HOOP HOOT HOPE HOPS HORA HORN HOSE HOST HOTS HOUR HOVE HOWL HOWS HUBS
HUED HUES HUFF HUGE HUGS HULA HULK HULL HUMP HUMS HUNG HUNK HUNT HURL HURT HUSH HUSK HUTS HYMN HYPE
HYPO IAMB IBEX IBIS ICED ICES ICKY ICON IDEA IDEM IDES IDLE IDLY IDOL IFFY ILEA ILIA ILKS ILLS IMAM
IMPS INCH INCS INFO INKS INKY INNS INST INTO IONS IOTA IRIS IRKS IRON ISLE ISMS ITCH ITEM JABS JACK
JADE JAGS JAIL JAMB JAMS JAPE JARS JATO JAVA JAWS JAYS JAZZ JEAN JEEP JEER JEEZ JELL JERK JEST JETS
JIBE JIBS JIFF JIGS JILT JINK JINN JINX JIVE JOBS JOCK JOEY JOGS JOHN JOIN JOKE JOLT JOSH JOTS JOWL
JOYS JUDO JUGS JUMP JUNK JURY JUST JUTE JUTS KALE KART KAYO KEEL KEEN KEEP KEGS KELP KENO KENS KEPI
KEPT KEYS KHAN KICK KIDS KILL KILN KILO KILT KIND KINE KING KINK KIPS KISS KITE KITH KITS KIWI KNEE
KNEW KNIT KNOB KNOT KNOW KOAN KOHL KOLA KOOK LABS LACE LACK LACY LADE LADS LADY LAGS LAID LAIN LAIR
LAKE LAMA LAMB LAME LAMP LAMS LAND LANE LANK LAPS LARD LARK LASE LASH LASS LAST LATE LATH LATS LAUD
LAVA LAVE LAVS LAWN LAWS LAYS LAZE LAZY LEAD LEAF LEAK LEAN LEAP LEAS LECH LEEK LEER LEES LEFT LEGS
LEIS LEND LENS LENT LESS LEST LETS LEVY LEWD LIAR LICE LICK LIDO LIDS LIED LIEF LIEN LIES LIEU LIFE
LIFT LIKE LILO LILT LILY LIMB LIME LIMN LIMO LIMP LIMY LINE LING LINK LINO LINT LION LIPS LIRA LIRE
LISP LIST LITE LIVE LOAD LOAF LOAM LOAN LOBE LOBS LOCI LOCK LOCO LODE LOFT LOGE LOGO LOGS LOGY LOIN
LOLL LONE LONG LOOK LOOM LOON LOOP LOOS LOOT LOPE LOPS LORD LORE LORN LOSE LOSS LOST LOTS LOUD LOUR
LOUT LOVE LOWS LUAU LUBE LUCK LUDO LUFF LUGE LUGS LULL LULU LUMP LUNG LURE LURK LUSH LUST LUTE LYNX
LYRE MACE MACH MACS MADE MADS MAGI MAGS MAID MAIL MAIM MAIN MAKE MALE MALL MALT MAMA MAMS MANE MANS
MANY MAPS MARE MARK MARL MARS MART MASH MASK MASS MAST MATE MATH MATS MAUL MAWS MAXI MAYO MAZE MDSE
MEAD MEAL MEAN MEAS MEAT MEED MEEK MEET MEGA MEGS MELD MELT MEME MEMO MEND MENU MEOW MERE MESA MESH
MESS META METE MEWL MEWS MICA MICE MICK MICS MIDI MIEN MIFF MIKE MILD MILE MILF MILK MILL MILS MILT
MIME MIND MINE MINI MINK MINT MINX MIRE MIRY MISS MIST MITE MITT MOAN MOAT MOBS MOCK MODE MODS MOIL
MOLD MOLE MOLL MOLT MOMS MONK MONO MOOD MOON MOOR MOOS MOOT MOPE MOPS MORE MORN MOSH MOSS MOST MOTE
MOTH MOTS MOUE MOVE MOWS MTGE MUCH MUCK MUFF MUGS MULE MULL MUMS MUNG MURK MUSE MUSH MUSK MUSS MUST
MUTE MUTT MYNA MYTH NAAN NABS NAFF NAGS NAIF NAIL NAME NAPE NAPS NARC NARK NARY NAVE NAVY NAYS NEAP
NEAR NEAT NECK NEED NEON NERD NEST NETS NEUT NEVI NEWS NEWT NEXT NIBS NICE NICK NIFF NIGH NINE NIPS
NITS NOBS NODE NODS NOEL NOES NONE NOOK NOON NOPE NORM NOSE NOSH NOSY NOTE NOUN NOUS NOVA NOWT NUBS
NUDE NUKE NULL NUMB NUNS NUTS OAFS OAKS OARS OATH OATS OBEY OBIS OBIT OBOE ODDS ODES ODOR OFFS OGLE
OGRE OHMS OIKS OILS OILY OINK OKAY OKRA OLEO OLES OMEN OMIT ONCE ONES ONLY ONTO ONUS ONYX OOHS OOPS
OOZE OOZY OPAL OPED OPEN OPES OPTS OPUS ORAL ORBS ORCS ORES ORGY ORZO OUCH OURS OUST OUTS OUZO OVAL
OVEN OVER OVUM OWED OWES OWLS OWNS OXEN PACE PACK PACT PACY PADS PAGE PAID PAIL PAIN PAIR PALE PALL
PALM PALS PANE PANG PANS PANT PAPA PAPS PARA PARE PARK PARS PART PASS PAST PATE PATH PATS PAVE PAWL
PAWN PAWS PAYS PEAK PEAL PEAR PEAS PEAT PECK PECS PEED PEEK PEEL PEEN PEEP PEER PEES PEGS PEKE PELF
PELT PEND PENS PENT PEON PEPS PERK PERM PERT PERV PESO PEST PETS PEWS PHAT PHEW PHIS PHYS PICA PICK
PICS PIED PIER PIES PIGS PIKE PILE PILL PIMP PINE PING PINK PINS PINT PIPE PIPS PISS PITA PITH PITS
PITY PKWY PLAN PLAT PLAY PLEA PLEB PLOD PLOP PLOT PLOW PLOY PLUG PLUM PLUS POCK PODS POEM POET POKE
POKY POLE POLL POLO POLS POLY POMP POMS POND PONE PONG PONY POOF POOH POOL POOP POOR POOS POPE POPS
PORE PORK PORN PORT POSE POSH POSS POST POSY POTS POUF POUR POUT PRAM PRAT PRAY PREP PRES PREY PRIG
PRIM PROD PROF PROM PROP PROS PROW PSIS PUBS PUCE PUCK PUDS PUFF PUGS PUKE PULE PULL PULP PUMA PUMP
PUNK PUNS PUNT PUNY PUPA PUPS PURE PURL PURR PUSH PUSS PUTS PUTT PUTZ PYRE QUAD QUAY QUES QUID QUIN
QUIP QUIT QUIZ QUOT RACE RACK RACY RADS RAFT RAGA RAGE RAGS RAID RAIL RAIN RAKE RAMP RAMS RAND RANG
RANK RANT RAPE RAPS RAPT RARE RASH RASP RATE RATS RAVE RAYS RAZE RAZZ READ REAL REAM REAP REAR REDO
REDS REED REEF REEK REEL REFS REHI REIN RELY REMS REND RENT REPS RESP REST REVS RHEA RHOS RIAL RIBS
RICE RICH RICK RIDE RIDS RIFE RIFF RIFT RIGS RILE RILL RIME RIMS RIND RING RINK RIOT RIPE RIPS RISE
RISK RITE RIVE ROAD ROAM ROAN ROAR ROBE ROBS ROCK RODE RODS ROES ROIL ROLE ROLL ROMP ROOD ROOF ROOK
ROOM ROOT ROPE ROPY ROSE ROSY ROTA ROTE ROTS ROUE ROUT ROUX ROVE ROWS RUBE RUBS RUBY RUCK RUDE RUED
RUES RUFF RUGS RUIN RULE RUMP RUMS RUNE RUNG RUNS RUNT RUSE RUSH RUSK RUST RUTS SACK SACS SAFE SAGA
SAGE SAGO SAGS SAID SAIL SAKE SALE SALT SAME SAND SANE SANG SANK SANS SAPS SARI SASH SASS SATE SAVE
SAWS SAYS SCAB SCAD SCAG SCAM SCAN SCAR SCAT SCOW SCUD SCUM SEAL SEAM SEAR SEAS SEAT SECS SECT SEED
SEEK SEEM SEEN SEEP SEER SEES SELF SELL SEMI SEND SENS SENT SERE SERF SETS SETT SEWN SEWS SEXY SHAD
SHAG SHAH SHAM SHAY SHED SHES SHEW SHIM SHIN SHIP SHIV SHOD SHOE SHOO SHOP SHOT SHOW SHUN SHUT SICK
SICS SIDE SIFT SIGH SIGN SILK SILL SILO SILT SIMS SINE SING SINK SINS SIPS SIRE SIRS SITE SITS SIZE
SKEW SKID SKIM SKIN SKIP SKIS SKIT SKUA SLAB SLAG SLAM SLAP SLAT SLAW SLAY SLED SLEW SLID SLIM SLIP
SLIT SLOB SLOE SLOG SLOP SLOT SLOW SLUE SLUG SLUM SLUR SMOG SMUG SMUT SNAG SNAP SNIP SNIT SNOB SNOG
SNOT SNOW SNUB SNUG SOAK SOAP SOAR SOBS SOCK SODA SODS SOFA SOFT SOIL SOLD SOLE SOLO SOLS SOME SONG
SONS SOON SOOT SOPS SORE SORT SOTS SOUK SOUL SOUP SOUR SOUS SOWN SOWS SPAM SPAN SPAR SPAS SPAT SPAY
SPEC SPED SPEW SPIN SPIT SPIV SPOT SPRY SPUD SPUN SPUR STAB STAG STAR STAT STAY STEM STEP STET STEW
STIR STOP STOW STUB STUD STUN SUBS SUCH SUCK SUDS SUED SUES SUET SUIT SULK SUMO SUMP SUMS SUNG SUNK
SUNS SUPS SURE SURF SUSS SWAB SWAG SWAM SWAN SWAP SWAT SWAY SWIG SWIM SWIZ SWOT SWUM SYNC TABS TACK
TACO TACT TADS TAGS TAIL TAKE TALC TALE TALI TALK TALL TAME TAMP TAMS TANG TANK TANS TAPE TAPS TARE
TARN TARO TARP TARS TART TASK TATS TAUS TAUT TAXI TEAK TEAL TEAM TEAR TEAS TEAT TECH TEDS TEED TEEM
TEEN TEES TELL TEMP TEND TENS TENT TERM TERN TERR TEST TEXT THAN THAT THAW THEE THEM THEN THEW THEY
THIN THIS THOU THRU THUD THUG THUS TICK TICS TIDE TIDY TIED TIER TIES TIFF TILE TILL TILT TIME TINE
TING TINS TINT TINY TIPS TIRE TITS TIZZ TOAD TOED TOES TOFF TOFU TOGA TOGS TOIL TOKE TOLD TOLE TOLL
TOMB TOME TOMS TONE TONG TONS TONY TOOK TOOL TOOT TOPI TOPS TORE TORN TORS TORT TOSH TOSS TOTE TOTS
TOUR TOUT TOWN TOWS TOYS TRAD TRAM TRAP TRAY TREE TREK TREY TRIG TRIM TRIO TRIP TROD TRON TROT TROW
TROY TRUE TRUG TTYS TUBA TUBE TUBS TUCK TUFT TUGS TUMS TUNA TUNE TUNS TURD TURF TURN TUSH TUSK TUTS
TUTU TWAS TWEE TWIG TWIN TWIT TWOS TYKE TYPE TYPO TYRO UGLY ULNA UMPS UNDO UNIS UNIT UNTO UPON UREA
URGE URIC URNS USED USER USES VACS VAIN VALE VAMP VANE VANS VAPE VARY VASE VAST VATS VEAL VEEP VEER
VEIL VEIN VELA VELD VEND VENT VERB VERT VERY VEST VETO VETS VIAL VIBE VICE VIED VIES VIEW VILE VINE
VINO VIOL VISA VISE VITA VIVA VOID VOLE VOLT VOTE VOWS WACK WADE WADI WADS WAFT WAGE WAGS WAIF WAIL
WAIN WAIT WAKE WALE WALK WALL WAND WANE WANT WARD WARE WARM WARN WARP WARS WART WARY WASH WASP WAST
WATT WAVE WAVY WAXY WAYS WEAK WEAL WEAN WEAR WEBS WEDS WEED WEEK WEEN WEEP WEER WEES WEFT WEIR WELD
WELL WELT WEND WENS WENT WEPT WERE WEST WETS WHAM WHAT WHEE WHEN WHET WHEW WHEY WHIM WHIP WHIR WHIT
WHIZ WHOA WHOM WHOP WHUP WHYS WICK WIDE WIFE WIGS WIKI WILD WILE WILL WILT WILY WIMP WIND WINE WING
WINK WINO WINS WINY WIPE WIRE WIRY WISE WISH WISP WIST WITH WITS WIVE WOAD WOES WOKE WOKS WOLD WOLF
WOMB WONK WONT WOOD WOOF WOOL WOOS WORD WORE WORK WORM WORN WORT WOVE WOWS WRAP WREN WRIT WUSS XREF
YAKS YAMS YANG YANK YAPS YARD YARN YAWL YAWN YAWS YEAH YEAR YEAS YEGG YELL YELP YENS YEPS YETI YEWS
YIPE YIPS YOBS YOGA YOGI YOKE YOLK YORE YOUR YOUS YOWL YUAN YUCK YUKS YULE YUPS YURT ZANY ZAPS ZEAL
ZEBU ZEDS ZENS ZERO ZEST ZETA ZINC ZINE ZING ZIPS ZITS ZONE ZOOM ZOOS

ABACK ABAFT ABASE ABASH ABATE ABBES ABBEY ABBOT ABEAM ABETS ABHOR ABIDE ABLER ABODE ABORT ABOUT
ABOVE ABUSE ABUTS ABUZZ ABYSS ACHED ACHES ACHOO ACIDS ACING ACMES ACORN ACRES ACRID ACTED ACTOR
ACUTE ADAGE ADAPT ADDED ADDER ADDLE ADEPT ADIEU ADIOS ADMAN ADMEN ADMIN ADMIT ADMIX ADOBE ADOPT
ADORE ADORN ADULT ADZES AEGIS AERIE AFFIX AFIRE AFOOT AFOUL AFTER AGAIN AGAPE AGATE AGAVE AGENT
AGGRO AGILE AGING AGLOW AGONY AGREE AHEAD AIDED AIDES AILED AIMED AIRED AISLE AITCH ALACK ALARM
ALBUM ALDER ALERT ALGAE ALGAL ALIAS ALIBI ALIEN ALIGN ALIKE ALIVE ALKYD ALLAY ALLEY ALLOT ALLOW
ALLOY ALOES ALOFT ALOHA ALONE ALONG ALOOF ALOUD ALPHA ALTAR ALTER ALTOS ALUMS AMASS AMAZE AMBER
AMBIT AMBLE AMEND AMIDE AMIGO AMINO AMISS AMITY AMONG AMOUR AMPLE AMPLY AMUSE ANENT ANGEL ANGER
ANGLE ANGRY ANGST ANIME ANION ANISE ANKHS ANKLE ANNEX ANNOY ANNUL ANODE ANONS ANTED ANTES ANTIC
ANTIS ANTSY ANVIL AORTA APACE APART APHID APING APISH APPLE APPLY APRON APSES APTER APTLY AQUAS
ARBOR ARCED ARDOR AREAL AREAS ARENA ARGON ARGOT ARGUE ARIAS ARISE ARMED ARMOR AROMA AROSE ARRAS
ARRAY ARROW ARSED ARSON ARTSY ARUMS ASCOT ASHED ASHEN ASHES ASIDE ASKED ASKEW ASPEN ASPIC ASSAY
ASSES ASSET ASTER ASTIR ATILT ATLAS ATOLL ATOMS ATONE ATRIA ATTAR ATTIC AUDIO AUDIT AUGER AUGHT
AUGUR AUNTS AURAL AURAS AUTOS AUXIN AVAIL AVAST AVERS AVERT AVIAN AVOID AVOWS AWAIT AWAKE AWARD
AWARE AWASH AWFUL AWING AWOKE AXIAL AXING AXIOM AXLES AXONS AYAHS AZURE BAAED BABEL BABES BACCY
BACKS BACON BADGE BADLY BAGEL BAGGY BAHTS BAILS BAIRN BAITS BAIZE BAKED BAKER BAKES BALDS BALDY
BALED BALER BALES BALKS BALKY BALLS BALLY BALMS BALMY BALSA BANAL BANDS BANDY BANES BANGS BANJO
BANKS BANNS BARBS BARDS BARED BARER BARES BARFS BARGE BARKS BARMY BARNS BARON BARRE BASAL BASED
BASER BASES BASIC BASIL BASIN BASIS BASKS BASSO BASTE BATCH BATED BATES BATHE BATHS BATIK BATON
BATTY BAUDS BAWDS BAWDY BAWLS BAYED BAYOU BEACH BEADS BEADY BEAKS BEAMS BEANS BEARD BEARS BEAST
BEATS BEAUS BEAUT BEBOP BECKS BEDIM BEECH BEEFS BEEFY BEEPS BEERS BEERY BEETS BEFIT BEFOG BEGAN
BEGAT BEGET BEGIN BEGOT BEGUM BEGUN BEIGE BEING BELAY BELCH BELIE BELLE BELLS BELLY BELOW BELTS
BENCH BENDS BENDY BENTS BERET BERGS BERKS BERMS BERRY BERTH BERYL BESET BESOM BESOT BESTS BETAS
BETEL BEVEL BEVVY BEZEL BHAJI BIBLE BICEP BIDDY BIDES BIDET BIERS BIFFS BIGHT BIGOT BIJOU BIKED
BIKER BIKES BILGE BILKS BILLS BILLY BIMBO BINDS BINGE BINGO BIPED BIRCH BIRDS BIRTH BISON BITCH
BITER BITES BITTY BLABS BLACK BLADE BLAGS BLAHS BLAME BLAND BLANK BLARE BLASE BLAST BLATS BLAZE
BLEAK BLEAR BLEAT BLEED BLEEP BLEND BLESS BLIMP BLIND BLING BLINI BLINK BLIPS BLISS BLITZ BLOAT
BLOBS BLOCK BLOCS BLOGS BLOKE BLOND BLOOD BLOOM BLOOP BLOTS BLOWN BLOWS BLOWY BLUED BLUER BLUES
BLUET BLUFF BLUNT BLURB BLURS BLURT BLUSH BOARD BOARS BOAST BOATS BOBBY BODED BODES BODGE BOFFO
BOGEY BOGGY BOGIE BOGON BOGUS BOILS BOINK BOLAS BOLES BOLLS BOLTS BOLUS BOMBS BONCE BONDS BONED
BONER BONES BONGO BONGS BONKS BONNY BONUS BOOBS BOOBY BOOED BOOKS BOOMS BOONS BOORS BOOST BOOTH
BOOTS BOOTY BOOZE BOOZY BORAX BORED BORER BORES BORNE BORON BOSOM BOSSY BOTCH BOUGH BOUND BOUTS
BOWED BOWEL BOWER BOWLS BOXED BOXEN BOXER BOXES BOZOS BRACE BRACT BRADS BRAES BRAGS BRAID BRAIN
BRAKE BRAND BRASH BRASS BRATS BRAVE BRAVO BRAWL BRAWN BRAYS BRAZE BREAD BREAK BREAM BREED BREVE
BREWS BRIBE BRICK BRIDE BRIEF BRIER BRIGS BRILL BRIMS BRINE BRING BRINK BRINY BRISK BROAD BROIL
BROKE BRONC BROOD BROOK BROOM BROTH BROWN BROWS BRUIN BRUIT BRUNT BRUSH BRUTE BUCKS BUDDY BUDGE
BUFFS BUGGY BUGLE BUILD BUILT BULBS BULGE BULGY BULKS BULKY BULLS BULLY BUMPH BUMPS BUMPY BUNCH
BUNCO BUNGS BUNKS BUNNY BUNTS BUOYS BURBS BURGH BURGS BURKA BURLS BURLY BURNS BURNT BURPS BURQA
BURRO BURRS BURSA BURST BUSBY BUSED BUSES BUSHY BUSKS BUSTS BUSTY BUTCH BUTTE BUTTS BUTTY BUXOM
BUYER BYLAW BYRES BYTES BYWAY CABAL CABBY CABER CABIN CABLE CACAO CACHE CACTI CADET CADGE CADRE
CAFES CAFFS CAGED CAGES CAGEY CAIRN CAKED CAKES CALKS CALLA CALLS CALMS CALVE CALYX CAMEL CAMEO
CAMPS CAMPY CANAL CANDY CANED CANER CANES CANNY CANOE CANON CANST CANTO CANTS CAPED CAPER CAPES
CAPON CAPOS CARAT CARBS CARDS CARED CARER CARES CARET CARGO CARNY CAROB CAROL CAROM CARPI CARPS
CARRY CARTS CARVE CASED CASES CASKS CASTE CASTS CATCH CATER CATTY CAULK CAUSE CAVED CAVER CAVES
CAVIL CAWED CEASE CECAL CECUM CEDAR CEDED CEDER CEDES CELEB CELLO CELLS CENTS CERTS CHADS CHAFE
CHAFF CHAIN CHAIR CHALK CHAMP CHANT CHAOS CHAPS CHARD CHARM CHARS CHART CHARY CHASE CHASM CHATS
CHEAP CHEAT CHECK CHEEK CHEEP CHEER CHEFS CHEMO CHERT CHESS CHEST CHEWS CHEWY CHICK CHIDE CHIEF
CHILD CHILI CHILL CHIME CHIMP CHINA CHINE CHINK CHINO CHINS CHIPS CHIRP CHITS CHIVE CHIVY CHOCK
CHOCS CHOIR CHOKE CHOMP CHOPS CHORD CHORE CHOSE CHOWS CHUBS CHUCK CHUGS CHUMP CHUMS CHUNK CHURL
CHURN CHUTE CHYME CIAOS CIDER CIGAR CILIA CINCH CIRCA CIRRI CITED CITES CIVET CIVIC CIVIL CLACK
CLAIM CLAMP CLAMS CLANG CLANK CLANS CLAPS CLASH CLASP CLASS CLAWS CLEAN CLEAR CLEAT CLEFS CLEFT
CLERK CLEWS CLICK CLIFF CLIMB CLIME CLING CLINK CLIPS CLOAK CLOCK CLODS CLOGS CLOMP CLONE CLONK
CLOPS CLOSE CLOTH CLOTS CLOUD CLOUT CLOVE CLOWN CLOYS CLUBS CLUCK CLUED CLUES CLUMP CLUNG CLUNK
COACH COALS COAST COATS COBRA COCCI COCKS COCKY COCOA COCOS CODAS CODED CODER CODES CODEX COEDS
COHOS COIFS COILS COINS COKED COKES COLAS COLDS COLEY COLIC COLON COLOR COLTS COMAS COMBO COMBS
COMER COMES COMET COMFY COMIC COMMA COMPO COMPS CONCH CONDO CONED CONES CONGA CONIC CONKS COOED
COOKS COOLS COOPS COOTS COPAY COPED COPES COPRA COPSE CORAL CORDS CORED CORER CORES CORGI CORKS
CORMS CORNS CORNY CORPS COSTS COTES COUCH COUGH COULD COUNT COUPE COUPS COURT COVEN COVER COVES
COVET COVEY COWED COWER COWLS COXED COXES COYER COYLY COYPU COZEN CRABS CRACK CRAFT CRAGS CRAMP
CRAMS CRANE CRANK CRAPE CRAPS CRASH CRASS CRATE CRAVE CRAWL CRAWS CRAYS CRAZE CRAZY CREAK CREAM
CREDO CREED CREEK CREEL CREEP CREME CREPE CREPT CRESS CREST CREWS CRIBS CRICK CRIED CRIER CRIES
CRIME CRIMP CRISP CROAK CROCK CROFT CRONE CRONY CROOK CROON CROPS CROSS CROUP CROWD CROWN CROWS
CRUDE CRUEL CRUET CRUFT CRUMB CRUSE CRUSH CRUST CRYPT CUBED CUBER CUBES CUBIC CUBIT CUFFS CUING
CULLS CULTS CUMIN CUPID CUPPA CURBS CURDS CURED CURER CURES CURIA CURIE CURIO CURLS CURLY CURRY
CURSE CURVE CURVY CUSHY CUSPS CUTER CUTEY CUTIE CUTUP CYCLE CYNIC CYSTS CZARS DACES DACHA DADDY
DAFFY DAILY DAIRY DAISY DALES DALLY DAMES DAMNS DAMPS DANCE DANDY DANGS DARED DARER DARES DARNS
DARTS DATED DATER DATES DATUM DAUBS DAUNT DAVIT DAWNS DAZED DAZES DDING DEALS DEALT DEANS DEARS
DEARY DEATH DEBAR DEBIT DEBTS DEBUG DEBUT DECAF DECAL DECAY DECKS DECOR DECOY DECRY DEEDS DEEMS
DEEPS DEFER DEFOG DEGAS DEICE DEIFY DEIGN DEISM DEIST DEITY DELAY DELFT DELIS DELLS DELTA DELVE
DEMOB DEMON DEMOS DEMUR DENIM DENSE DENTS DEPOT DEPTH DERBY DESKS DETER DETOX DEUCE DEVIL DHOTI
DHOWS DIALS DIARY DICED DICES DICEY DICKS DICTA DIDST DIETS DIFFS DIGIT DIKED DIKES DILDO DILLS
DILLY DIMER DIMES DIMLY DINAR DINED DINER DINES DINGO DINGS DINGY DINKY DIODE DIPPY DIPSO DIRER
DIRGE DIRKS DIRTY DISCO DISCS DISHY DISKS DITCH DITSY DITTO DITTY DIVAN DIVAS DIVED DIVER DIVES
DIVOT DIVVY DIZZY DOBRO DOCKS DODGE DODGY DODOS DOERS DOFFS DOGES DOGGY DOGIE DOGMA DOILY DOING
DOLED DOLES DOLLS DOLLY DOLOR DOLTS DOMED DOMES DONAS DONGS DONOR DOOMS DOORS DOPED DOPER DOPES
DOPEY DORKS DORKY DORMS DOSED DOSES DOTED DOTER DOTES DOTTY DOUBT DOUGH DOUSE DOVES DOWDY DOWEL
DOWER DOWNS DOWNY DOWRY DOWSE DOYEN DOZED DOZEN DOZES DRABS DRAFT DRAGS DRAIN DRAKE DRAMA DRAMS
DRANK DRAPE DRAWL DRAWN DRAWS DRAYS DREAD DREAM DREAR DREGS DRESS DRIED DRIER DRIES DRIFT DRILL
DRINK DRIPS DRIVE DROID DROLL DRONE DROOL DROOP DROPS DROSS DROVE DROWN DRUBS DRUGS DRUID DRUMS
DRUNK DRUPE DRYAD DRYER DRYLY DUCAL DUCAT DUCHY DUCKS DUCKY DUCTS DUDED DUDES DUELS DUETS DUFFS
DUKES DULLS DULLY DUMBO DUMMY DUMPS DUMPY DUNCE DUNES DUNGS DUNKS DUNNO DUPED DUPER DUPES DUPLE
DURST DURUM DUSKY DUSTS DUSTY DUTCH DUVET DWARF DWEEB DWELL DWELT DYERS DYING EAGER EAGLE EARED
EARLS EARLY EARNS EARTH EASED EASEL EASES EATEN EATER EAVES EBBED EBONY ECHOS ECLAT EDEMA EDGED
EDGER EDGES EDICT EDIFY EDITS EDUCE EERIE EFFED EGGED EGRET EIDER EIGHT EJECT EKING ELAND ELATE
ELBOW ELDER ELECT ELEGY ELFIN ELIDE ELITE ELOPE ELUDE ELVER ELVES EMAIL EMBED EMBER EMCEE EMEND
EMERY EMIRS EMITS EMOJI EMOTE EMPTY ENACT ENDED ENDOW ENDUE ENEMA ENEMY ENJOY ENNUI ENROL ENSUE
ENTER ENTRY ENVOY EPEES EPICS EPOCH EPOXY EQUAL EQUIP ERASE ERECT ERGOT ERODE ERRED ERROR ERUCT
ERUPT ESSAY ESTER ETHER ETHIC ETHOS ETHYL ETUDE EUROS EVADE EVENS EVENT EVERY EVICT EVILS EVOKE
EWERS EXACT EXALT EXAMS EXCEL EXECS EXERT EXILE EXIST EXITS EXPAT EXPEL EXPOS EXTOL EXTRA EXUDE
EXULT EXURB FABLE FACED FACES FACET FACTS FADDY FADED FADES FAFFS FAILS FAINT FAIRS FAIRY FAITH
FAKED FAKER FAKES FAKIR FALLS FALSE FAMED FANCY FANGS FANNY FARAD FARCE FARED FARES FARMS FARTS
FASTS FATAL FATED FATES FATSO FATTY FATWA FAULT FAUNA FAUNS FAVES FAVOR FAWNS FAXED FAXES FAYER
FAZED FAZES FEARS FEAST FEATS FECAL FECES FEEDS FEELS FEIGN FEINT FELLA FELLS FELON FELTS FEMUR
FENCE FENDS FERAL FERNS FERNY FERRY FESTS FETAL FETCH FETED FETES FETID FETUS FEUDS FEVER FEWER
FIATS FIBER FIBRE FICHE FICHU FICUS FIEFS FIELD FIEND FIERY FIFER FIFES FIFTH FIFTY FIGHT FILCH
FILED FILER FILES FILET FILLS FILLY FILMS FILMY FILTH FINAL FINCH FINDS FINED FINER FINES FINIS
FINKS FINNY FIRED FIRER FIRES FIRMS FIRST FIRTH FISHY FISTS FITLY FIVER FIVES FIXED FIXER FIXES
FIZZY FJORD FLACK FLAGS FLAIL FLAIR FLAKE FLAKY FLAME FLANK FLANS FLAPS FLARE FLASH FLASK FLATS
FLAWS FLAYS FLEAS FLECK FLEES FLEET FLESH FLICK FLIED FLIER FLIES FLING FLINT FLIPS FLIRT FLITS
FLOAT FLOCK FLOES FLOGS FLOOD FLOOR FLOPS FLORA FLOSS FLOUR FLOUT FLOWN FLOWS FLUBS FLUES FLUFF
FLUID FLUKE FLUKY FLUME FLUNG FLUNK FLUSH FLUTE FLYBY FLYER FOALS FOAMS FOAMY FOCAL FOCUS FOGGY
FOILS FOIST FOLDS FOLIC FOLIO FOLKS FOLLY FONTS FOODS FOOLS FOOTS FOOTY FORAY FORCE FORDS FORES
FORGE FORGO FORKS FORMS FORTE FORTH FORTS FORTY FORUM FOSSA FOULS FOUND FOUNT FOURS FOWLS FOXED
FOXES FOYER FRACK FRAGS FRAIL FRAME FRANC FRANK FRATS FRAUD FRAYS FREAK FREED FREER FREES FRESH
FRETS FRIAR FRIED FRIES FRIGS FRILL FRISK FRITZ FRIZZ FROCK FROGS FROND FRONT FROSH FROST FROTH
FROWN FROZE FRUIT FRUMP FRYER FUDGE FUELS FUGAL FUGGY FUGUE FULLS FULLY FUMED FUMES FUNDS FUNGI
FUNKS FUNKY FUNNY FURLS FUROR FURRY FURZE FUSED FUSEE FUSES FUSSY FUSTY FUTON FUZZY GABBY GABLE
GAFFE GAFFS GAILY GAINS GAITS GALAS GALES GALLS GAMED GAMER GAMES GAMIN GAMMA GAMMY GAMUT GANGS
GANJA GAPED GAPES GARBS GASES GASPS GASSY GATED GATES GATOR GAUDY GAUGE GAUNT GAUZE GAUZY GAVEL
GAWKS GAWKY GAWPS GAYER GAZED GAZER GAZES GEARS GECKO GEEKS GEEKY GEESE GELDS GELID GENES GENIE
GENII GENRE GENTS GENUS GEODE GERMS GETUP GHATS GHOST GHOUL GIANT GIBED GIBES GIDDY GIFTS GILDS
GILLS GILTS GIMME GIMPS GIMPY GIRDS GIRLS GIRLY GIROS GIRTH GIRTS GITES GIVEN GIVER GIVES GIZMO
GLACE GLADE GLADS GLAND GLANS GLARE GLASS GLAZE GLEAM GLEAN GLENS GLIDE GLINT GLITZ GLOAT GLOBE
GLOBS GLOOM GLORY GLOSS GLOVE GLOWS GLUED GLUES GLUEY GLUTS GLYPH GNARL GNASH GNATS GNAWS GNOME
GOADS GOALS GOATS GODLY GOERS GOFER GOING GOLDS GOLFS GOLLY GONAD GONER GONGS GONKS GONNA GONZO
GOODS GOODY GOOEY GOOFS GOOFY GOONS GOOSE GORED GORES GORGE GORPS GORSE GOTHS GOTTA GOUGE GOURD
GOUTY GOWNS GRABS GRACE GRADE GRADS GRAFT GRAIL GRAIN GRAMS GRAND GRANS GRANT GRAPE GRAPH GRASP
GRASS GRATE GRAVE GRAVY GRAYS GRAZE GREAT GREBE GREED GREEN GREET GREPS GREYS GRIDS GRIEF GRILL
GRIME GRIMY GRIND GRINS GRIPE GRIPS GRIST GRITS GROAN GROAT GROIN GROKS GROOM GROPE GROSS GROUP
GROUT GROVE GROWL GROWN GROWS GRUBS GRUEL GRUES GRUFF GRUMP GRUNT GUANO GUARD GUAVA GUESS GUEST
GUIDE GUILD GUILE GUILT GUISE GULAG GULCH GULFS GULLS GULLY GULPS GUMBO GUMMY GUNGE GUNGY GUNKY
GUNNY GUPPY GURUS GUSHY GUSSY GUSTO GUSTS GUSTY GUTSY GUTTY GUYED GYBES GYPSY GYROS GYVED GYVES
HABIT HACKS HADST HAFTS HAIKU HAILS HAIRS HAIRY HAJJI HAKES HALAL HALED HALER HALES HALLS HALON
HALOS HALTS HALVE HAMMY HANDS HANDY HANGS HANKS HANKY HAPLY HAPPY HARDY HARED HAREM HARES HARKS
HARMS HARPS HARPY HARRY HARSH HARTS HASPS HASTE HASTY HATCH HATED HATER HATES HAULS HAUNT HAVEN
HAVES HAVOC HAWED HAWKS HAYED HAZED HAZEL HAZER HAZES HEADS HEADY HEALS HEAPS HEARD HEARS HEART
HEATH HEATS HEAVE HEAVY HEDGE HEEDS HEELS HEFTS HEFTY HEIRS HEIST HELIX HELLO HELMS HELOT HELPS
HELVE HENCE HENNA HERBS HERDS HERON HERTZ HEWED HEWER HEXED HEXES HICKS HIDED HIDER HIDES HIGHS
HIKED HIKER HIKES HILLS HILLY HILTS HINDS HINGE HINGS HINTS HIPPO HIPPY HIRED HIRES HITCH HIVED
HIVES HOARD HOARY HOBBY HOBOS HOCKS HOERS HOGAN HOICK HOIST HOKED HOKES HOKEY HOKUM HOLDS HOLED
HOLES HOLEY HOLLY HOMED HOMER HOMES HOMEY HONED HONER HONES HONEY HONKS HONOR HOOCH HOODS HOOEY
HOOFS HOOKS HOOKY HOOPS HOOTS HOPED HOPES HORAS HORDE HORNS HORNY HORSE HOSED HOSES HOSTS HOTEL
HOTLY HOUND HOURI HOURS HOUSE HOVEL HOVER HOWDY HOWLS HUBBY HUFFS HUFFY HUGER HULAS HULKS HULLS
HUMAN HUMID HUMOR HUMPH HUMPS HUMUS HUNCH HUNKS HUNKY HUNTS HURLS HURRY HURTS HUSKS HUSKY HUSSY
HUTCH HYDRA HYDRO HYENA HYING HYMEN HYMNS HYPED HYPER HYPES HYPOS IAMBI IAMBS ICIER ICILY ICING
ICONS ICTUS IDEAL IDEAS IDIOM IDIOT IDLED IDLER IDLES IDOLS IDYLL IGLOO ILEUM ILIUM IMAGE IMAGO
IMAMS IMBUE IMPEL IMPLY INANE INAPT INBOX INCED INCUR INDEX INDIE INEPT INERT INFER INFIX INFRA
INGOT INKED INLAY INLET INNER INNIT INPUT INSET INTER INTRO INURE IOCTL IONIC IOTAS IRATE IRKED
IRONS IRONY ISLES ISLET ISSUE ITCHY ITEMS IVIED IVIES IVORY JABOT JACKS JADED JADES JAILS JAMBS
JAMMY JAPAN JAPED JAPES JATOS JAUNT JAWED JAZZY JEANS JEEPS JEERS JELLO JELLS JELLY JEMMY JENNY
JERKS JERKY JESTS JETTY JEWEL JIBED JIBES JIFFS JIFFY JIHAD JILTS JIMMY JINKS JINNI JIVED JIVES
JOCKS JOEYS JOHNS JOINS JOINT JOIST JOKED JOKER JOKES JOKEY JOLLY JOLTS JOULE JOUST JOWLS JOWLY
JOYED JUDGE JUICE JUICY JULEP JUMBO JUMPS JUMPY JUNCO JUNKS JUNTA JUROR KAPOK KAPPA KAPUT KARAT
KARMA KARTS KAYAK KAYOS KAZOO KEBAB KEELS KEENS KEEPS KEPIS KETCH KEYED KHAKI KHANS KICKS KICKY
KIDDO KILLS KILNS KILOS KILTS KINDA KINDS KINES KINGS KINKS KINKY KIOSK KITED KITES KITTY KIWIS
KLUGE KLUTZ KNACK KNAVE KNEAD KNEED KNEEL KNEES KNELL KNELT KNIFE KNISH KNITS KNOBS KNOCK KNOLL
KNOTS KNOWN KNOWS KNURL KOALA KOANS KOLAS KOOKS KOOKY KORMA KRAAL KRAUT KRILL KRONA KRONE KUDOS
KUDZU LABEL LABIA LABOR LACED LACES LACKS LADED LADEN LADES LADLE LAGER LAIRD LAIRS LAITY LAKES
LAMAS LAMBS LAMED LAMER LAMES LAMPS LANAI LANCE LANDS LANES LANKY LAPEL LAPIN LAPSE LARCH LARDS
LARDY LARGE LARGO LARKS LARVA LASED LASER LASES LASSO LASTS LATCH LATER LATEX LATHE LATHS LATTE
LAUDS LAUGH LAVED LAVES LAWNS LAXER LAXLY LAYER LAYUP LAZED LAZES LEACH LEADS LEAFS LEAFY LEAKS
LEAKY LEANS LEAPS LEARN LEASE LEASH LEAST LEAVE LEDGE LEECH LEEKS LEERS LEERY LEFTS LEFTY LEGAL
LEGGY LEGIT LEMMA LEMME LEMON LEMUR LENDS LENTO LEPER LEPTA LETUP LEVEE LEVEL LEVER LEXER LEXIS
LIARS LIBEL LICIT LICKS LIDOS LIEGE LIENS LIFER LIFTS LIGHT LIKED LIKEN LIKER LIKES LILAC LILOS
LILTS LIMBO LIMBS LIMED LIMES LIMEY LIMIT LIMNS LIMOS LIMPS LINED LINEN LINER LINES LINGO LINGS
LINKS LINTS LINTY LIONS LIPID LIPPY LISLE LISPS LISTS LITER LITHE LITRE LIVED LIVEN LIVER LIVES
LIVID LLAMA LLANO LOADS LOAFS LOAMY LOANS LOATH LOBAR LOBBY LOBED LOBES LOCAL LOCKS LOCOS LOCUM
LOCUS LODES LODGE LOFTS LOFTY LOGES LOGIC LOGIN LOGON LOGOS LOINS LOLLS LOLLY LONER LONGS LOOKS
LOOMS LOONS LOONY LOOPS LOOPY LOOSE LOOTS LOPED LOPES LORDS LORIS LORRY LOSER LOSES LOTTO LOTUS
LOUGH LOURS LOUSE LOUSY LOUTS LOVED LOVER LOVES LOVEY LOWED LOWER LOWLY LOYAL LUAUS LUBED LUBES
LUCID LUCKS LUCKY LUCRE LUFFS LUGES LULLS LULUS LUMPS LUMPY LUNAR LUNCH LUNGE LUNGS LUPUS LURCH
LURED LURES LURGY LURID LURKS LUSTS LUSTY LUTES LYING LYMPH LYNCH LYRES LYRIC MACAW MACED MACES
MACHO MACRO MADAM MADLY MAFIA MAGIC MAGMA MAGUS MAIDS MAILS MAIMS MAINS MAIZE MAJOR MAKER MAKES
MALES MALLS MALTS MALTY MAMAS MAMBA MAMBO MAMMA MAMMY MANED MANES MANGA MANGE MANGO MANGY MANIA
MANIC MANKY MANLY MANNA MANOR MANSE MANTA MAPLE MARCH MARES MARGE MARIA MARKS MARRY MARSH MARTS
MASER MASKS MASON MASTS MATCH MATED MATER MATES MATEY MATHS MATTE MATZO MAULS MAUVE MAVEN MAXED
MAXES MAXIM MAXIS MAYBE MAYOR MAYST MAZES MEALS MEALY MEANS MEANT MEANY MEATS MEATY MECCA MEDAL
MEDIA MEDIC MEETS MELDS MELEE MELON MELTS MEMES MEMOS MENDS MENUS MEOWS MERCY MERES MERGE MERIT
MERRY MESAS MESON MESSY METAL METED METER METES METHS METRE METRO MEWED MEWLS MEZZO MICKS MICRO
MIDDY MIDGE MIDIS MIDST MIENS MIFFS MIGHT MIKED MIKES MILCH MILER MILES MILFS MILKS MILKY MILLS
MILTS MIMED MIMES MIMIC MINCE MINDS MINED MINER MINES MINGY MINIM MINIS MINKS MINOR MINTS MINTY
MINUS MIRED MIRES MIRTH MISDO MISER MISTS MISTY MITER MITES MITRE MITTS MIXED MIXER MIXES MOANS
MOATS MOCHA MOCKS MODAL MODEL MODEM MODES MOGGY MOGUL MOILS MOIRE MOIST MOLAR MOLDS MOLDY MOLES
MOLLS MOLLY MOLTS MOMMY MONEY MONKS MONTH MOOCH MOODS MOODY MOOED MOONS MOORS MOOSE MOOTS MOPED
MOPER MOPES MOPEY MORAL MORAY MOREL MORES MORNS MORON MORPH MOSEY MOSSY MOTEL MOTES MOTET MOTHS
MOTIF MOTOR MOTTO MOUES MOULD MOULT MOUND MOUNT MOURN MOUSE MOUSY MOUTH MOVED MOVER MOVES MOVIE
MOWED MOWER MOXIE MUCKS MUCKY MUCUS MUDDY MUFFS MUFTI MUGGY MULCH MULCT MULES MULLS MULTI MUMMY
MUMPS MUNCH MUNGS MURAL MURKS MURKY MUSED MUSES MUSHY MUSIC MUSKY MUSSY MUSTS MUSTY MUTED MUTER
MUTES MUTTS MUZAK MUZZY MYNAS MYRRH MYTHS NAANS NABOB NACHO NACRE NADIR NAIAD NAIFS NAILS NAIVE
NAKED NAMED NAMES NANNY NAPES NAPPY NARCS NARKY NASAL NASTY NATAL NATCH NATTY NAVAL NAVEL NAVES
NAVVY NEAPS NEARS NEATH NECKS NEEDS NEEDY NEIGH NERDS NERDY NERVE NERVY NESTS NEVER NEVUS NEWEL
NEWER NEWLY NEWSY NEWTS NEXUS NICER NICHE NICKS NIECE NIFFY NIFTY NIGHT NIMBI NIMBY NINES NINJA
NINNY NINTH NIPPY NISEI NITER NITRE NITRO NIXED NIXES NOBLE NOBLY NODAL NODDY NODES NOELS NOHOW
NOISE NOISY NOMAD NONCE NOOKS NOOKY NOOSE NORMS NORTH NOSED NOSES NOTCH NOTED NOTES NOUNS NOVAE
NOVAS NOVEL NOWAY NUBBY NUDER NUDES NUDGE NUKED NUKES NULLS NUMBS NURSE NUTTY NYLON NYMPH OAKEN
OAKUM OARED OASES OASIS OATEN OATHS OBESE OBEYS OBITS OBOES OCCUR OCEAN OCHER OCHRE OCKER OCTAL
OCTET ODDER ODDLY ODIUM ODORS ODOUR OFFAL OFFED OFFER OFTEN OGLED OGLER OGLES OGRES OILED OINKS
OKAPI OKAYS OKRAS OLDEN OLDER OLDIE OLIVE OMEGA OMENS OMITS ONION ONSET OOHED OOMPH OOZED OOZES
OPALS OPENS OPERA OPINE OPING OPIUM OPTED OPTIC ORALS ORATE ORBIT ORDER ORGAN ORIEL ORRIS OSIER
OTHER OTTER OUGHT OUNCE OUSTS OUTDO OUTED OUTER OUTGO OUTRE OUTTA OUZOS OVALS OVARY OVATE OVENS
OVERS OVERT OVOID OVULE OWING OWLET OWNED OWNER OXBOW OXIDE OZONE PACED PACER PACES PACEY PACKS
PACTS PADDY PADRE PAEAN PAGAN PAGED PAGER PAGES PAILS PAINS PAINT PAIRS PALED PALER PALES PALLS
PALLY PALMS PALMY PALSY PANDA PANEL PANES PANGS PANIC PANSY PANTO PANTS PAPAL PAPAS PAPER PAPPY
PARAS PARCH PARED PARER PARES PARKA PARKS PARKY PARRY PARSE PARTS PARTY PASHA PASSE PASTA PASTE
PASTS PASTY PATCH PATES PATHS PATIO PATSY PATTY PAUSE PAVED PAVES PAWED PAWLS PAWNS PAYED PAYEE
PAYER PEACE PEACH PEAKS PEAKY PEALS PEARL PEARS PEATY PECAN PECKS PEDAL PEEKS PEELS PEENS PEEPS
PEERS PEEVE PEKES PEKOE PELTS PENAL PENCE PENDS PENIS PENNY PEONS PEONY PEPPY PERCH PERIL PERKS
PERKY PERMS PERVS PESKY PESOS PESTO PESTS PETAL PETER PETTY PEWEE PEWIT PHAGE PHASE PHIAL PHISH
PHLOX PHONE PHONY PHOTO PHYLA PIANO PICKS PICKY PICOT PIECE PIERS PIETY PIGGY PIING PIKED PIKER
PIKES PILAF PILED PILES PILLS PILOT PIMPS PINCH PINED PINES PINEY PINGS PINKO PINKS PINNY PINON
PINTO PINTS PINUP PIOUS PIPED PIPER PIPES PIPIT PIQUE PISTE PITAS PITCH PITHY PITON PITTA PIVOT
PIXEL PIXIE PIZZA PLACE PLAID PLAIN PLAIT PLANE PLANK PLANS PLANT PLASH PLATE PLATS PLATY PLAYS
PLAZA PLEAD PLEAS PLEAT PLEBE PLEBS PLIED PLIES PLODS PLONK PLOPS PLOTS PLOWS PLOYS PLUCK PLUGS
PLUMB PLUME PLUMP PLUMS PLUMY PLUNK PLUSH POACH POCKS POEMS POESY POETS POINT POISE POKED POKER
POKES POKEY POLAR POLED POLES POLIO POLKA POLLS POLYP POLYS POMMY PONCE PONCY PONDS PONES PONGS
POOCH POOED POOFS POOHS POOLS POOPS POPES POPPA POPPY PORCH PORED PORES PORGY PORKY PORNO PORTS
POSED POSER POSES POSIT POSSE POSTS POTTY POUCH POUFS POUND POURS POUTS POWER POXES PRAMS PRANG
PRANK PRATE PRATS PRAWN PRAYS PREEN PREPS PRESS PREYS PRICE PRICK PRIDE PRIED PRIER PRIES PRIGS
PRIME PRIMP PRINT PRION PRIOR PRISM PRIVY PRIZE PROBE PRODS PROFS PROLE PROMO PROMS PRONE PRONG
PROOF PROPS PROSE PROSY PROUD PROVE PROWL PROWS PROXY PRUDE PRUNE PSALM PSEUD PSHAW PSYCH PUBES
PUBIC PUBIS PUCKS PUDGY PUFFS PUFFY PUKED PUKES PUKKA PULED PULES PULLS PULPS PULPY PULSE PUMAS
PUMPS PUNCH PUNKS PUNTS PUPAE PUPAL PUPIL PUPPY PUREE PURER PURGE PURLS PURRS PURSE PUSHY PUSSY
PUTTS PUTTY PWNED PYGMY PYLON PYRES PYXES PZAZZ QUACK QUADS QUAFF QUAIL QUAKE QUAKY QUALM QUARK
QUART QUASH QUASI QUAYS QUEEN QUEER QUELL QUERY QUEST QUEUE QUICK QUIDS QUIET QUIFF QUILL QUILT
QUINE QUINS QUINT QUIPS QUIRE QUIRK QUIRT QUITE QUITS QUOIN QUOIT QUOTA QUOTE QUOTH RABBI RABID
RACED RACER RACES RACKS RADAR RADII RADIO RADON RAFTS RAGAS RAGED RAGES RAGGA RAIDS RAILS RAINS
RAINY RAISE RAJAH RAKED RAKES RALLY RAMIE RAMPS RANCH RANDY RANEE RANGE RANGY RANKS RANTS RAPED
RAPER RAPES RAPID RARED RARER RARES RASPS RASPY RATED RATER RATES RATIO RATTY RAVED RAVEL RAVEN
RAVER RAVES RAWER RAYON RAZED RAZES RAZOR REACH REACT READS READY REALM REALS REAMS REAPS REARM
REARS REBEL REBID REBUS REBUT RECAP RECCE RECON RECTO RECUR REDID REDYE REEDS REEDY REEFS REEKS
REELS REEVE REFER REFIT REGAL REGEX REHAB REIGN REINS REJIG RELAX RELAY RELIC REMAP REMIT REMIX
RENAL RENDS RENEW RENTS REORG REPAY REPEL REPLY RERAN RERUN RESAT RESET RESEW RESIN RESIT RESOW
RESTS RETCH RETIE RETRO RETRY REUSE REVEL REVUE REWED RHEAS RHEUM RHINO RHYME RIALS RICED RICER
RICES RICKS RIDER RIDES RIDGE RIDGY RIFER RIFFS RIFLE RIFTS RIGHT RIGID RIGOR RILED RILES RILLS
RIMED RIMES RINDS RINGS RINKS RINSE RIOTS RIPEN RIPER RISEN RISER RISES RISKS RISKY RITES RITZY
RIVAL RIVED RIVEN RIVER RIVES RIVET RIYAL ROACH ROADS ROAMS ROANS ROARS ROAST ROBED ROBES ROBIN
ROBOT ROCKS ROCKY RODEO ROGER ROGUE ROILS ROLES ROLLS ROMAN ROMEO ROMPS RONDO ROODS ROOFS ROOKS
ROOMS ROOMY ROOST ROOTS ROPED ROPER ROPES ROSES ROSIN ROTAS ROTOR ROUES ROUGE ROUGH ROUND ROUSE
ROUST ROUTE ROUTS ROVED ROVER ROVES ROWAN ROWDY ROWED ROWEL ROWER ROYAL RUBES RUBLE RUCKS RUDDY
RUDER RUFFS RUGBY RUING RUINS RULED RULER RULES RUMBA RUMMY RUMOR RUMPS RUNES RUNGS RUNIC RUNNY
RUNTS RUNTY RUPEE RURAL RUSES RUSHY RUSKS RUSTS RUSTY RUTTY SABER SABLE SABOT SABRA SABRE SACKS
SACRA SADES SADHU SADLY SAFER SAFES SAGAS SAGER SAGES SAGGY SAHIB SAILS SAINT SAITH SALAD SALES
SALLY SALON SALSA SALTS SALTY SALVE SALVO SAMBA SAMES SAMEY SANDS SANDY SANER SANGS SAPPY SARAN
SARGE SARIS SARKY SASSY SATAY SATED SATES SATIN SATYR SAUCE SAUCY SAUNA SAUTE SAVED SAVER SAVES
SAVOR SAVOY SAVVY SAWED SAXES SCABS SCADS SCAGS SCALD SCALE SCALP SCALY SCAMP SCAMS SCANS SCANT
SCARE SCARF SCARP SCARS SCARY SCATS SCENE SCENT SCHMO SCHWA SCION SCOFF SCOLD SCONE SCOOP SCOOT
SCOPE SCORE SCORN SCOUR SCOUT SCOWL SCOWS SCRAG SCRAM SCRAP SCREE SCREW SCRIM SCRIP SCROD SCROG
SCRUB SCRUM SCUBA SCUDS SCUFF SCULL SCUMS SCURF SEALS SEAMS SEAMY SEARS SEATS SEBUM SECTS SEDAN
SEDGE SEDGY SEEDS SEEDY SEEKS SEEMS SEEPS SEERS SEGUE SEINE SEIZE SELLS SEMEN SEMIS SENDS SENNA
SENOR SENSE SEPAL SEPIA SEPTA SERER SERFS SERGE SERIF SERUM SERVE SERVO SETTS SETUP SEVEN SEVER
SEWED SEWER SEXED SEXES SHACK SHADE SHADS SHADY SHAFT SHAGS SHAHS SHAKE SHAKY SHALE SHALL SHALT
SHAME SHAMS SHANK SHAPE SHARD SHARE SHARK SHARP SHAVE SHAWL SHAYS SHEAF SHEAR SHEDS SHEEN SHEEP
SHEER SHEET SHEIK SHELF SHELL SHEWN SHEWS SHIED SHIER SHIES SHIFT SHILL SHIMS SHINE SHINS SHINY
SHIPS SHIRE SHIRK SHIRR SHIRT SHIVS SHOAL SHOAT SHOCK SHOES SHONE SHOOK SHOOS SHOOT SHOPS SHORE
SHORT SHOTS SHOUT SHOVE SHOWN SHOWS SHOWY SHRED SHREW SHRUB SHRUG SHUCK SHUNS SHUNT SHUSH SHUTS
SHYER SHYLY SIBYL SICKO SICKS SIDED SIDES SIDLE SIEGE SIEVE SIFTS SIGHS SIGHT SIGMA SIGNS SILKS
SILKY SILLS SILLY SILOS SILTS SILTY SINCE SINES SINEW SINGE SINGS SINKS SINUS SIRED SIREN SIRES
SISAL SISES SISSY SITAR SITED SITES SIXES SIXTH SIXTY SIZED SIZER SIZES SKATE SKEET SKEIN SKEWS
SKIDS SKIED SKIER SKIES SKIFF SKILL SKIMP SKIMS SKINS SKINT SKIPS SKIRT SKITS SKIVE SKOAL SKUAS
SKULK SKULL SKUNK SLABS SLACK SLAGS SLAIN SLAKE SLAMS SLANG SLANT SLAPS SLASH SLATE SLATS SLAVE
SLAYS SLEDS SLEEK SLEEP SLEET SLEPT SLEWS SLICE SLICK SLIDE SLIER SLIME SLIMS SLIMY SLING SLINK
SLIPS SLITS SLOBS SLOES SLOGS SLOOP SLOPE SLOPS SLOSH SLOTH SLOTS SLOWS SLUED SLUES SLUGS SLUMP
SLUMS SLUNG SLUNK SLURP SLURS SLUSH SLYLY SMACK SMALL SMART SMASH SMEAR SMELL SMELT SMILE SMIRK
SMITE SMITH SMOCK SMOGS SMOKE SMOKY SMOTE SMURF SMUTS SNACK SNAFU SNAGS SNAIL SNAKE SNAKY SNAPS
SNARE SNARF SNARK SNARL SNEAK SNEER SNICK SNIDE SNIFF SNIPE SNIPS SNITS SNOBS SNOGS SNOOD SNOOP
SNOOT SNORE SNORT SNOTS SNOUT SNOWS SNOWY SNUBS SNUFF SNUGS SOAKS SOAPS SOAPY SOARS SOBER SOCKS
SODAS SOFAS SOFTY SOGGY SOILS SOLAR SOLED SOLES SOLID SOLOS SOLVE SONAR SONGS SONIC SONNY SOOTH
SOOTY SOPPY SORER SORES SORRY SORTA SORTS SOUGH SOUKS SOULS SOUND SOUPS SOUPY SOURS SOUSE SOUTH
SOWED SOWER SPACE SPADE SPAKE SPAMS SPANK SPANS SPARE SPARK SPARS SPASM SPATE SPATS SPAWN SPAYS
SPEAK SPEAR SPECK SPECS SPEED SPELL SPEND SPENT SPERM SPEWS SPICE SPICY SPIED SPIEL SPIES SPIFF
SPIKE SPIKY SPILL SPINE SPINS SPINY SPIRE SPIRY SPITE SPITS SPIVS SPLAT SPLAY SPLIT SPOIL SPOKE
SPOOF SPOOK SPOOL SPOON SPOOR SPORE SPORT SPOTS SPOUT SPRAT SPRAY SPREE SPRIG SPROG SPUDS SPUME
SPUMY SPUNK SPURN SPURS SPURT SPUTA SQUAB SQUAD SQUAT SQUIB SQUID STABS STACK STAFF STAGE STAGS
STAGY STAID STAIN STAIR STAKE STALE STALK STALL STAMP STAND STANK STAPH STARE STARK STARS START
STASH STATE STATS STAVE STAYS STDIO STEAD STEAK STEAL STEAM STEED STEEL STEEP STEER STEIN STEMS
STENO STEPS STERN STETS STEWS STICK STIES STIFF STILE STILL STILT STING STINK STINT STIRS STOAT
STOCK STOIC STOKE STOLE STOMP STONE STONY STOOD STOOL STOOP STOPS STORE STORK STORM STORY STOUP
STOUT STOVE STOWS STRAP STRAW STRAY STREP STREW STRIA STRIP STROP STRUM STRUT STUBS STUCK STUDS
STUDY STUFF STUMP STUNG STUNK STUNS STUNT STYLE STYLI SUAVE SUCKS SUDSY SUEDE SUETY SUGAR SUING
SUITE SUITS SULFA SULKS SULKY SULLY SUMAC SUMPS SUNNY SUNUP SUPER SUPPL SUPRA SURER SURFS SURGE
SURLY SUSHI SWABS SWAGS SWAIN SWAMI SWAMP SWANK SWANS SWAPS SWARD SWARM SWASH SWATH SWATS SWAYS
SWEAR SWEAT SWEDE SWEEP SWEET SWELL SWEPT SWIFT SWIGS SWILL SWIMS SWINE SWING SWIPE SWIRL SWISH
SWIZZ SWOON SWOOP SWORD SWORE SWORN SWOTS SWUNG SYLPH SYNCS SYNOD SYNTH SYRUP SYSOP TABBY TABLA
TABLE TABOO TABOR TACIT TACKS TACKY TACOS TAFFY TAIGA TAILS TAINT TAKEN TAKER TAKES TALES TALKS
TALKY TALLY TALON TALUS TAMED TAMER TAMES TAMPS TANGO TANGS TANGY TANKS TANSY TAPAS TAPED TAPER
TAPES TAPIR TARDY TARED TARES TARNS TAROS TAROT TARPS TARRY TARSI TARTS TARTY TASER TASKS TASTE
TASTY TATER TATTY TAUNT TAUPE TAWNY TAXED TAXER TAXES TAXIS TEACH TEAKS TEALS TEAMS TEARS TEARY
TEASE TEATS TECHS TEDDY TEEMS TEENS TEENY TEETH TELEX TELLS TELLY TEMPO TEMPS TEMPT TENCH TENDS
TENET TENON TENOR TENSE TENTH TENTS TEPEE TEPID TERMS TERNS TERRY TERSE TESTS TESTY TETRA TEXTS
THANE THANK THAWS THEES THEFT THEIR THEME THERE THERM THESE THETA THEWS THICK THIEF THIGH THINE
THING THINK THINS THIRD THOLE THONG THORN THOSE THOUS THREE THREW THROB THROE THROW THRUM THUDS
THUGS THUMB THUMP THUNK THYME TIARA TIBIA TICKS TIDAL TIDED TIDES TIERS TIFFS TIGER TIGHT TILDE
TILED TILER TILES TILLS TILTS TIMED TIMER TIMES TIMID TINES TINGE TINGS TINNY TINTS TIPSY TIRED
TIRES TITAN TITCH TITHE TITLE TITTY TIZZY TOADS TOADY TOAST TODAY TODDY TOFFS TOGAS TOILS TOKED
TOKEN TOKES TOLLS TOMBS TOMES TONAL TONED TONER TONES TONGS TONIC TONNE TOOLS TOOTH TOOTS TOPAZ
TOPEE TOPIC TOQUE TORCH TORSO TORTE TORTS TORUS TOTAL TOTED TOTEM TOTES TOUCH TOUGH TOURS TOUTS
TOWED TOWEL TOWER TOWNS TOXIC TOXIN TOYED TRACE TRACK TRACT TRADE TRAIL TRAIN TRAIT TRAMP TRAMS
TRANS TRAPS TRASH TRAWL TRAYS TREAD TREAS TREAT TREED TREES TREKS TREND TRESS TREWS TREYS TRIAD
TRIAL TRIBE TRICE TRICK TRIED TRIER TRIES TRIKE TRILL TRIMS TRIOS TRIPE TRIPS TRITE TROLL TROMP
TRONS TROOP TROPE TROTH TROTS TROUT TROVE TROWS TROYS TRUCE TRUCK TRUED TRUER TRUES TRUGS TRULY
TRUMP TRUNK TRUSS TRUST TRUTH TRYST TUBAL TUBAS TUBBY TUBED TUBER TUBES TUCKS TUFTS TULIP TULLE
TUMID TUMMY TUMOR TUNAS TUNED TUNER TUNES TUNIC TUNNY TUPLE TUQUE TURBO TURDS TURFS TURFY TURNS
TURPS TUSKS TUTOR TUTTI TUTUS TUXES TWAIN TWANG TWEAK TWEED TWEEN TWEET TWERK TWERP TWICE TWIGS
TWILL TWINE TWINK TWINS TWIRL TWIST TWITS TWIXT TYING TYKES TYPED TYPES TYPOS TYROS UDDER UKASE
ULCER ULNAE ULNAR ULTRA UMBEL UMBER UMBRA UMIAK UMPED UNBAR UNBID UNCAP UNCLE UNCUT UNDER UNDID
UNDUE UNFED UNFIT UNFIX UNIFY UNION UNITE UNITS UNITY UNLIT UNMAN UNMET UNPIN UNSAY UNSET UNTIE
UNTIL UNWED UNZIP UPEND UPPED UPPER UPSET URBAN URGED URGES URINE USAGE USERS USHER USING USUAL
USURP USURY UTERI UTTER UVULA VAGUE VALES VALET VALID VALOR VALUE VALVE VAMPS VANES VAPED VAPES
VAPID VAPOR VASES VASTS VAULT VAUNT VEEPS VEERS VEGAN VEGES VEILS VEINS VELAR VELDS VELUM VENAL
VENDS VENOM VENTS VENUE VERBS VERGE VERSA VERSE VERSO VERVE VESTS VETCH VEXED VEXES VIALS VIAND
VIBES VICAR VICED VICES VIDEO VIEWS VIGIL VIGOR VILER VILLA VILLI VINES VINYL VIOLA VIOLS VIPER
VIRAL VIREO VIRUS VISAS VISED VISES VISIT VISOR VISTA VITAE VITAL VIVAS VIVID VIXEN VOCAB VOCAL
VODKA VOGUE VOICE VOIDS VOILA VOILE VOLES VOLTS VOMIT VOTED VOTER VOTES VOUCH VOWED VOWEL VULVA
VYING WACKO WACKS WACKY WADED WADER WADES WADGE WADIS WAFER WAFTS WAGED WAGER WAGES WAGON WAIFS
WAILS WAINS WAIST WAITS WAIVE WAKED WAKEN WAKES WALDO WALED WALES WALKS WALLS WALLY WALTZ WANDS
WANED WANES WANLY WANNA WANTS WARDS WARES WAREZ WARMS WARNS WARPS WARTS WARTY WASHY WASPS WASTE
WATCH WATER WATTS WAVED WAVER WAVES WAXED WAXEN WAXES WAZOO WEALS WEANS WEARS WEARY WEAVE WEDGE
WEEDS WEEDY WEEKS WEENS WEENY WEEPS WEEPY WEEST WEFTS WEIGH WEIRD WEIRS WELDS WELLS WELLY WELSH
WELTS WENCH WENDS WETLY WHACK WHALE WHAMS WHARF WHATS WHEAL WHEAT WHEEL WHELK WHELM WHELP WHENS
WHERE WHETS WHICH WHIFF WHILE WHIMS WHINE WHINY WHIPS WHIRL WHIRS WHISK WHIST WHITE WHITS WHOLE
WHOOP WHOPS WHORL WHOSE WHOSO WHUPS WICKS WIDEN WIDER WIDOW WIDTH WIELD WIGHT WIKIS WILDS WILED
WILES WILLS WILLY WILTS WIMPS WIMPY WINCE WINCH WINDS WINDY WINED WINES WINGS WINKS WINOS WIPED
WIPER WIPES WIRED WIRES WISED WISER WISES WISPS WISPY WITCH WITHE WITTY WIVED WIVES WODGE WOKEN
WOLDS WOLFS WOMAN WOMBS WOMEN WONKS WONKY WOODS WOODY WOOED WOOER WOOFS WOOZY WORDS WORDY WORKS
WORLD WORMS WORMY WORRY WORSE WORST WORTH WOULD WOUND WOVEN WOWED WRACK WRAPS WRATH WREAK WRECK
WRENS WREST WRING WRIST WRITE WRITS WRONG WROTE WROTH WRUNG WRYER WRYLY WURST WUSSY XENON XEROX
XREFS XTERM XYLEM YACHT YAHOO YANKS YARDS YARNS YAWED YAWLS YAWNS YEAHS YEARN YEARS YEAST YEGGS
YELLS YELPS YESES YETIS YIELD YIKES YOBBO YODEL YOGIC YOGIS YOKED YOKEL YOKES YOLKS YONKS YOUNG
YOURS YOUTH YOWLS YUCCA YUCKY YUKKY YUMMY YURTS ZAPPY ZEBRA ZEBUS ZEROS ZESTS ZESTY ZETAS ZILCH
ZINCS ZINES ZINGS ZINGY ZIPPY ZLOTY ZONAL ZONED ZONES ZOOMS ZORCH

ABACUS ABASED ABASES ABATED ABATES ABBESS ABBEYS ABBOTS ABDUCT ABHORS ABIDES ABJECT ABJURE ABLATE
ABLAZE ABLEST ABLOOM ABOARD ABODES ABORTS ABOUND ABRADE ABROAD ABRUPT ABSEIL ABSENT ABSORB ABSURD
ABUSED ABUSER ABUSES ACACIA ACCEDE ACCENT ACCEPT ACCESS ACCORD ACCOST ACCRUE ACCUSE ACETIC ACHENE
ACHIER ACHING ACIDIC ACIDLY ACORNS ACQUIT ACROSS ACTING ACTION ACTIVE ACTORS ACTUAL ACUITY ACUMEN
ACUTER ACUTES ADAGES ADAGIO ADAPTS ADDEND ADDERS ADDICT ADDING ADDLED ADDLES ADDUCE ADEPTS ADHERE
ADIEUS ADJOIN ADJURE ADJUST ADMINS ADMIRE ADMITS ADOBES ADOPTS ADORED ADORER ADORES ADORNS ADRIFT
ADROIT ADSORB ADULTS ADVENT ADVERB ADVERT ADVICE ADVISE ADWARE AERATE AERIAL AERIES AFFAIR AFFECT
AFFIRM AFFORD AFFRAY AFGHAN AFIELD AFLAME AFLOAT AFRAID AFRESH AFTERS AGATES AGEISM AGEIST AGENCY
AGENDA AGENTS AGHAST AGINGS AGLEAM AGREED AGREES AHCHOO AIDING AILING AIMING AIRBAG AIRBED AIRBUS
AIRIER AIRILY AIRING AIRMAN AIRMEN AIRWAY AISLES AKIMBO ALARMS ALBEIT ALBINO ALBUMS ALCOVE ALDERS
ALERTS ALIBIS ALIENS ALIGHT ALIGNS ALIYAH ALKALI ALKYDS ALLAYS ALLEGE ALLELE ALLEYS ALLIED ALLIES
ALLOTS ALLOWS ALLOYS ALLUDE ALLURE ALMOND ALMOST ALOHAS ALPACA ALPHAS ALPINE ALTARS ALTERS ALUMNA
ALUMNI ALWAYS AMAZED AMAZES AMAZON AMBLED AMBLER AMBLES AMBUSH AMENDS AMERCE AMIDES AMIDST AMIGOS
AMNION AMOEBA AMORAL AMOUNT AMOURS AMPERE AMPLER AMPULE AMULET AMUSED AMUSES ANALLY ANALOG ANCHOR
ANEMIA ANEMIC ANGELS ANGERS ANGINA ANGLED ANGLER ANGLES ANGORA ANIMAL ANIMUS ANIONS ANKLES ANKLET
ANNALS ANNEAL ANNOYS ANNUAL ANNULS ANODES ANOINT ANORAK ANSWER ANTHEM ANTHER ANTICS ANTLER ANUSES
ANVILS ANYHOW ANYONE ANYWAY AORTAS AORTIC APATHY APEXES APHIDS APIARY APICAL APIECE APLOMB APOGEE
APPALL APPEAL APPEAR APPEND APPLES APPLET APPOSE APRONS APTEST ARABLE ARBORS ARBOUR ARCADE ARCANE
ARCHED ARCHER ARCHES ARCHLY ARCING ARCTIC ARDENT ARDORS ARDOUR ARENAS ARGENT ARGOSY ARGOTS ARGUED
ARGUER ARGUES ARGYLE ARIDLY ARIGHT ARISEN ARISES ARMADA ARMFUL ARMIES ARMING ARMLET ARMORS ARMORY
ARMOUR ARMPIT AROMAS AROUND AROUSE ARRANT ARRAYS ARREST ARRIVE ARROWS ARROYO ARSING ARTERY ARTFUL
ARTIER ARTIST ASCEND ASCENT ASCOTS ASHCAN ASHIER ASHING ASHLAR ASHORE ASHRAM ASIDES ASKING ASLANT
ASLEEP ASPECT ASPENS ASPICS ASPIRE ASSAIL ASSAYS ASSENT ASSERT ASSESS ASSETS ASSIGN ASSIST ASSIZE
ASSORT ASSUME ASSURE ASTERN ASTERS ASTHMA ASTRAL ASTRAY ASTUTE ASYLUM ATAXIA ATAXIC ATOLLS ATOMIC
ATONAL ATONED ATONES ATRIAL ATRIUM ATTACH ATTACK ATTAIN ATTEND ATTEST ATTICS ATTIRE ATTUNE AUBURN
AUDIOS AUDITS AUGERS AUGHTS AUGURS AUGURY AUGUST AUNTIE AURORA AUTHOR AUTISM AUTUMN AVAILS AVATAR
AVAUNT AVENGE AVENUE AVERSE AVERTS AVIARY AVIDLY AVOIDS AVOUCH AVOWAL AVOWED AWAITS AWAKEN AWAKES
AWARDS AWEIGH AWHILE AWNING AWOKEN AXIOMS AZALEA AZURES BAAING BABBLE BABELS BABIED BABIER BABIES
BABOON BACKED BACKER BACKUP BADDER BADDIE BADGER BADGES BADMAN BADMEN BAFFLE BAGELS BAGFUL BAGGED
BAGGIE BAILED BAILEY BAIRNS BAITED BAKERS BAKERY BAKING BALBOA BALDED BALDER BALDLY BALEEN BALERS
BALING BALKED BALLAD BALLED BALLET BALLOT BALLSY BALSAM BALSAS BAMBOO BANANA BANDED BANDIT BANGED
BANGER BANGLE BANISH BANJOS BANKED BANKER BANNED BANNER BANTAM BANTER BANYAN BANZAI BAOBAB BARBED
BARBEL BARBER BARBIE BARDIC BARELY BAREST BARFED BARFLY BARGED BARGES BARHOP BARING BARIUM BARKED
BARKER BARLEY BARMAN BARMEN BARNEY BARONS BARONY BARQUE BARRED BARREL BARREN BARRES BARRIO BARROW
BARTER BARYON BASALT BASELY BASEST BASHED BASHES BASICS BASING BASINS BASKED BASKET BASQUE BASSES
BASSET BASSOS BASTED BASTER BASTES BATHED BATHER BATHES BATHOS BATIKS BATING BATMAN BATMEN BATONS
BATTED BATTEN BATTER BATTLE BAUBLE BAWLED BAYING BAYOUS BAZAAR BEACON BEADED BEADLE BEAGLE BEAKED
BEAKER BEAMED BEANED BEANIE BEARDS BEARER BEASTS BEATEN BEATER BEAUTS BEAUTY BEAVER BEBOPS BECALM
BECAME BECKON BECOME BEDAUB BEDBUG BEDDED BEDDER BEDECK BEDIMS BEDLAM BEDPAN BEDSIT BEEFED BEEPED
BEEPER BEETLE BEEVES BEFALL BEFELL BEFITS BEFOGS BEFORE BEFOUL BEGETS BEGGAR BEGGED BEGINS BEGONE
BEGUMS BEHALF BEHAVE BEHEAD BEHELD BEHEST BEHIND BEHOLD BEINGS BELAYS BELFRY BELIED BELIEF BELIES
BELLED BELLES BELLOW BELONG BELTED BELUGA BEMIRE BEMOAN BEMUSE BENDER BENIGN BENUMB BERATE BEREFT
BERETS BERTHS BERYLS BESEEM BESETS BESIDE BESOMS BESOTS BESTED BESTIR BESTOW BETAKE BETCHA BETIDE
BETOOK BETRAY BETTER BETTOR BEVELS BEVIES BEWAIL BEWARE BEYOND BEZELS BIASED BIASES BIBLES BICARB
BICEPS BICKER BIDDEN BIDDER BIDETS BIDING BIFFED BIGAMY BIGGER BIGGIE BIGHTS BIGOTS BIGWIG BIJOUX
BIKERS BIKING BIKINI BILGES BILKED BILKER BILLED BILLET BILLOW BIMBOS BINARY BINDER BINGED BINGES
BINMAN BINMEN BINNED BIONIC BIOPIC BIOPSY BIOTIN BIPEDS BIRDED BIRDER BIRDIE BIRTHS BISECT BISHOP
BISQUE BISTRO BITCHY BITERS BITING BITMAP BITTEN BITTER BLACKS BLADED BLADES BLAMED BLAMER BLAMES
BLAMMO BLANCH BLANKS BLARED BLARES BLASTS BLAZED BLAZER BLAZES BLAZON BLEACH BLEARY BLEATS BLEEDS
BLEEPS BLENCH BLENDS BLETCH BLIGHT BLIMEY BLIMPS BLINDS BLINIS BLINKS BLINTZ BLITHE BLIVET BLOATS
BLOCKS BLOKES BLONDE BLONDS BLOODS BLOODY BLOOMS BLOOPS BLOTCH BLOTTO BLOUSE BLOWER BLOWUP BLOWZY
BLUEST BLUESY BLUETS BLUFFS BLUING BLUISH BLUNTS BLURBS BLURRY BLURTS BOARDS BOASTS BOATED BOATER
BOBBED BOBBIN BOBBLE BOBCAT BOCCIE BODEGA BODGED BODGES BODICE BODIED BODIES BODILY BODING BODKIN
BOFFIN BOGEYS BOGGED BOGGLE BOGIES BOILED BOILER BOINKS BOLDER BOLDLY BOLERO BOLLIX BOLTED BOMBED
BOMBER BONBON BONCES BONDED BONERS BONGED BONGOS BONIER BONING BONITO BONKED BONNET BONOBO BONSAI
BOOBED BOODLE BOOGER BOOGIE BOOHOO BOOING BOOKED BOOKIE BOOMED BOOMER BOOSTS BOOTED BOOTEE BOOTHS
BOOZED BOOZER BOOZES BOPPED BORDER BORERS BORING BORROW BORZOI BOSOMS BOSOMY BOSSED BOSSES BOTANY
BOTHER BOTNET BOTTLE BOTTOM BOUGHS BOUGHT BOULES BOUNCE BOUNCY BOUNDS BOUNTY BOVINE BOVVER BOWELS
BOWERS BOWING BOWLED BOWLEG BOWLER BOWMAN BOWMEN BOWWOW BOXCAR BOXERS BOXIER BOXING BOYISH BRACED
BRACER BRACES BRACTS BRAIDS BRAINS BRAINY BRAISE BRAKED BRAKES BRANCH BRANDS BRANDY BRASSY BRATTY
BRAVED BRAVER BRAVES BRAVOS BRAWLS BRAWNY BRAYED BRAZED BRAZEN BRAZER BRAZES BREACH BREADS BREAKS
BREAMS BREAST BREATH BREECH BREEDS BREEZE BREEZY BREVES BREVET BREWED BREWER BRIBED BRIBER BRIBES
BRICKS BRIDAL BRIDES BRIDGE BRIDLE BRIEFS BRIERS BRIGHT BRINGS BRINKS BRISKS BROACH BROADS BROGAN
BROGUE BROILS BROKEN BROKER BROLLY BRONCO BRONCS BRONZE BROOCH BROODS BROODY BROOKS BROOMS BROTHS
BROWNS BROWSE BRUINS BRUISE BRUITS BRUNCH BRUNET BRUTAL BRUTES BUBBLE BUBBLY BUBOES BUCKED BUCKET
BUCKLE BUDDED BUDGED BUDGES BUDGET BUDGIE BUFFED BUFFER BUFFET BUGGED BUGGER BUGLED BUGLER BUGLES
BUILDS BULGED BULGES BULKED BULLED BULLET BUMBAG BUMBLE BUMMED BUMMER BUMPED BUMPER BUNCHY BUNCOS
BUNDLE BUNGED BUNGEE BUNGLE BUNION BUNKED BUNKER BUNKUM BUNTED BUOYED BURBLE BURDEN BUREAU BURGER
BURGHS BURGLE BURIAL BURIED BURIES BURKAS BURLAP BURLED BURNED BURNER BURPED BURQAS BURRED BURROS
BURROW BURSAE BURSAR BURSTS BUSBOY BUSHED BUSHEL BUSHES BUSIED BUSIER BUSIES BUSILY BUSING BUSKED
BUSKER BUSKIN BUSTED BUSTER BUSTLE BUTANE BUTLER BUTTED BUTTER BUTTES BUTTON BUYERS BUYING BUYOUT
BUZZED BUZZER BUZZES BYGONE BYLAWS BYLINE BYPASS BYPATH BYPLAY BYROAD BYWAYS BYWORD CABALS CABANA
CABBED CABERS CABINS CABLED CABLES CACAOS CACHED CACHES CACHET CACKLE CACTUS CADDIE CADETS CADGED
CADGER CADGES CADRES CAFTAN CAGIER CAGILY CAGING CAHOOT CAIMAN CAIRNS CAJOLE CAKING CALICO CALIPH
CALKED CALLAS CALLED CALLER CALLOW CALLUS CALMED CALMER CALMLY CALVED CALVES CAMBER CAMELS CAMEOS
CAMERA CAMPED CAMPER CAMPUS CANALS CANAPE CANARD CANARY CANCAN CANCEL CANCER CANDID CANDLE CANDOR
CANERS CANINE CANING CANKER CANNED CANNON CANNOT CANOED CANOES CANOLA CANONS CANOPY CANTED CANTER
CANTON CANTOR CANTOS CANVAS CANYON CAPERS CAPLET CAPONS CAPPED CAPTOR CARAFE CARATS CARBON CARBOY
CARDED CARDER CARDIE CARDIO CAREEN CAREER CARERS CARESS CARETS CARHOP CARIES CARING CARNAL CAROBS
CAROLS CAROMS CARPAL CARPED CARPEL CARPER CARPET CARPUS CARREL CARROT CARTED CARTEL CARTER CARTON
CARVED CARVER CARVES CASABA CASEIN CASHED CASHES CASHEW CASING CASINO CASKET CASSIA CASTER CASTES
CASTLE CASTOR CASUAL CATCHY CATERS CATGUT CATION CATKIN CATNAP CATNIP CATTED CATTLE CAUCUS CAUDAL
CAUGHT CAULKS CAUSAL CAUSED CAUSER CAUSES CAVEAT CAVERN CAVERS CAVIAR CAVILS CAVING CAVITY CAVORT
CAWING CAYUSE CEASED CEASES CEDARS CEDERS CEDING CELEBS CELERY CELLAR CELLED CELLOS CEMENT CENSER
CENSOR CENSUS CENTER CENTRE CEREAL CERISE CERIUM CERMET CERVIX CESIUM CHAFED CHAFES CHAFFS CHAINS
CHAIRS CHAISE CHALET CHALKS CHALKY CHAMPS CHANCE CHANCY CHANGE CHANTS CHAPEL CHAPPY CHARGE CHARMS
CHARTS CHASED CHASER CHASES CHASMS CHASTE CHATTY CHEAPO CHEATS CHECKS CHEEKS CHEEKY CHEEPS CHEERS
CHEERY CHEESE CHEESY CHEQUE CHERRY CHERUB CHESTS CHESTY CHEWED CHEWER CHICER CHICHI CHICKS CHICLE
CHIDED CHIDES CHIEFS CHILLS CHILLY CHIMED CHIMER CHIMES CHIMPS CHINES CHINKS CHINOS CHINTZ CHIPPY
CHIRPS CHIRPY CHISEL CHITIN CHIVES CHOCKS CHOICE CHOIRS CHOKED CHOKER CHOKES CHOLER CHOMPS CHOOSE
CHOOSY CHOPPY CHORAL CHORDS CHOREA CHORES CHORUS CHOSEN CHOWED CHRISM CHROME CHUBBY CHUCKS CHUKKA
CHUMMY CHUMPS CHUNKS CHUNKY CHURCH CHURLS CHURNS CHUTES CICADA CIDERS CIGARS CILIUM CINDER CINEMA
CIPHER CIRCLE CIRCUS CIRQUE CIRRUS CITIES CITING CITRIC CITRON CITRUS CIVETS CIVICS CLACKS CLAIMS
CLAMMY CLAMOR CLAMPS CLANGS CLANKS CLAQUE CLARET CLASPS CLASSY CLAUSE CLAWED CLAYEY CLEANS CLEARS
CLEATS CLEAVE CLEFTS CLENCH CLERGY CLERIC CLERKS CLEVER CLEVIS CLEWED CLICHE CLICKS CLIENT CLIFFS
CLIMAX CLIMBS CLIMES CLINCH CLINGS CLINGY CLINIC CLINKS CLIQUE CLOACA CLOAKS CLOCHE CLOCKS CLOMPS
CLONAL CLONED CLONES CLONKS CLOSED CLOSER CLOSES CLOSET CLOTHE CLOTHS CLOUDS CLOUDY CLOUTS CLOVEN
CLOVER CLOVES CLOWNS CLOYED CLUCKS CLUING CLUMPS CLUMPY CLUMSY CLUNKS CLUNKY CLUTCH COALED COARSE
COASTS COATED COAXED COAXER COAXES COBALT COBBER COBBLE COBNUT COBRAS COBWEB COCCIS COCCUS COCCYX
COCKED COCKLE COCOAS COCOON CODDED CODDLE CODERS CODGER CODIFY CODING COERCE COEVAL COFFEE COFFER
COFFIN COGENT COGNAC COHEIR COHERE COHORT COILED COINED COINER COITAL COITUS COKING COLDER COLDLY
COLEUS COLEYS COLLAR COLLIE COLLOQ COLONS COLONY COLORS COLOUR COLUMN COMBAT COMBED COMBER COMBOS
COMEDY COMELY COMERS COMETS COMFIT COMICS COMING COMITY COMMAS COMMIE COMMIT COMMON COMPED COMPEL
COMPLY COMPOS CONCHS CONCUR CONDOM CONDOR CONDOS CONEYS CONFAB CONFER CONGAS CONGER CONICS CONING
CONKED CONKER CONMAN CONNED CONSED CONSES CONSUL CONVEX CONVEY CONVOY COOING COOKED COOKER COOKIE
COOLED COOLER COOLLY COOPED COOPER COOTIE COPIED COPIER COPIES COPING COPPED COPPER COPSES COPTER
COPULA CORALS CORBEL CORDED CORDON CORERS CORGIS CORING CORKED CORKER CORNEA CORNED CORNER CORNET
CORONA CORPSE CORPUS CORRAL CORRIE CORSET CORTEX COSHED COSHES COSIGN COSINE COSMIC COSMOS COSSET
COSTAR COSTED COSTLY COTTAR COTTER COTTON COUGAR COUGHS COULEE COULIS COUNTS COUNTY COUPES COUPLE
COUPON COURSE COURTS COUSIN COVENS COVERS COVERT COVETS COVEYS COWARD COWBOY COWERS COWING COWMAN
COWMEN COWPAT COWPOX COWRIE COXING COYEST COYOTE COYPUS COZENS COZIER COZIES COZILY CRABBY CRACKS
CRADLE CRAFTS CRAFTY CRAGGY CRAMPS CRANED CRANES CRANKS CRANKY CRANNY CRAPES CRAPPY CRATED CRATER
CRATES CRAVAT CRAVED CRAVEN CRAVES CRAWLS CRAWLY CRAYON CRAZED CRAZES CREAKS CREAKY CREAMS CREAMY
CREASE CREATE CRECHE CREDIT CREDOS CREEDS CREEKS CREELS CREEPS CREEPY CREMES CREOLE CREPES CRESTS
CRETIN CREWED CREWEL CRICKS CRIERS CRIKEY CRIMES CRIMPS CRINGE CRIPES CRISES CRISIS CRISPS CRISPY
CRITIC CROAKS CROAKY CROCKS CROCUS CROFTS CRONES CROOKS CROONS CROTCH CROUCH CROUPY CROWDS CROWED
CROWNS CRUDDY CRUDER CRUETS CRUFTS CRUFTY CRUISE CRUMBS CRUMBY CRUMMY CRUNCH CRUSES CRUSTS CRUSTY
CRUTCH CRUXES CRYING CRYPTS CUBERS CUBING CUBISM CUBIST CUBITS CUBOID CUCKOO CUDDLE CUDDLY CUDGEL
CUFFED CULLED CUMBER CUMULI CUPFUL CUPIDS CUPOLA CUPPAS CUPPED CUPRIC CURACY CURARE CURATE CURBED
CURDLE CURERS CURFEW CURIAE CURIES CURING CURIOS CURIUM CURLED CURLER CURLEW CURSED CURSES CURSOR
CURTER CURTLY CURTSY CURVED CURVES CUSPID CUSSED CUSSES CUSTOM CUTELY CUTEST CUTESY CUTEYS CUTIES
CUTLER CUTLET CUTOFF CUTOUT CUTTER CUTUPS CYBORG CYCLED CYCLES CYCLIC CYGNET CYMBAL CYNICS CYSTIC
DABBED DABBER DABBLE DACHAS DACTYL DADOES DAEMON DAFTER DAFTLY DAGGER DAHLIA DAINTY DAISES DAMAGE
DAMASK DAMMED DAMMIT DAMNED DAMPED DAMPEN DAMPER DAMPLY DAMSEL DAMSON DANCED DANCER DANCES DANDER
DANDLE DANGED DANGER DANGLE DANISH DANKER DANKLY DAPPER DAPPLE DARERS DARING DARKEN DARKER DARKLY
DARNED DARNER DARTED DARTER DASHED DASHER DASHES DATERS DATING DATIVE DAUBED DAUBER DAUNTS DAVITS
DAWDLE DAWNED DAYBED DAZING DAZZLE DEACON DEADEN DEADER DEADLY DEAFEN DEAFER DEALER DEARER DEARLY
DEARTH DEATHS DEAVES DEBARK DEBARS DEBASE DEBATE DEBITS DEBRIS DEBTOR DEBUGS DEBUNK DEBUTS DECADE
DECAFF DECAFS DECALS DECAMP DECANT DECAYS DECEIT DECENT DECIDE DECKED DECKLE DECLAW DECODE DECORS
DECOYS DECREE DEDUCE DEDUCT DEEDED DEEJAY DEEMED DEEPEN DEEPER DEEPLY DEFACE DEFAME DEFEAT DEFECT
DEFEND DEFERS DEFFER DEFIED DEFIES DEFILE DEFINE DEFOGS DEFORM DEFRAY DEFTER DEFTLY DEFUSE DEGREE
DEICED DEICER DEICES DEIGNS DEISTS DEJECT DELAYS DELETE DELINT DELTAS DELUDE DELUGE DELUXE DELVED
DELVER DELVES DEMAND DEMEAN DEMISE DEMIST DEMOBS DEMODE DEMOED DEMONS DEMOTE DEMURE DEMURS DENGUE
DENIAL DENIED DENIER DENIES DENIMS DENOTE DENSER DENTAL DENTED DENTIN DENUDE DEPART DEPEND DEPICT
DEPLOY DEPORT DEPOSE DEPOTS DEPTHS DEPUTE DEPUTY DERAIL DERIDE DERIVE DERMAL DERMIS DESALT DESCRY
DESERT DESIGN DESIRE DESIST DESPOT DETACH DETAIL DETAIN DETECT DETERS DETEST DETOUR DEUCES DEVICE
DEVILS DEVISE DEVOID DEVOTE DEVOUR DEVOUT DEWIER DEWLAP DHARMA DHOTIS DIADEM DIALED DIALOG DIAPER
DIATOM DIBBLE DICIER DICING DICKER DICKEY DICTUM DIDDLE DIDDLY DIDOES DIESEL DIETED DIETER DIFFED
DIFFER DIGEST DIGGER DIGITS DIKING DIKTAT DILATE DILDOS DILUTE DIMITY DIMMED DIMMER DIMPLE DIMPLY
DIMWIT DINARS DINERS DINGED DINGHY DINGLE DINGUS DINING DINKER DINNED DINNER DIODES DIOXIN DIPOLE
DIPPED DIPPER DIPSOS DIRECT DIRELY DIREST DIRGES DIRNDL DISARM DISBAR DISCOS DISCUS DISHED DISHES
DISMAL DISMAY DISOWN DISPEL DISSED DISTAL DISUSE DITHER DITTOS DITZES DIVANS DIVERS DIVERT DIVEST
DIVIDE DIVINE DIVING DIVOTS DOABLE DOBBED DOBBIN DOCENT DOCILE DOCKED DOCKER DOCKET DOCTOR DODDER
DODDLE DODGED DODGEM DODGER DODGES DOFFED DOGGED DOGIES DOGLEG DOGMAS DOINGS DOLING DOLLAR DOLLED
DOLLOP DOLMEN DOLOUR DOMAIN DOMING DOMINO DONATE DONGED DONGLE DONKEY DONNED DONORS DONUTS DOODAD
DOODAH DOODLE DOOMED DOPERS DOPIER DOPING DORIES DORMER DORSAL DOSAGE DOSING DOSSED DOSSER DOSSES
DOTAGE DOTARD DOTCOM DOTERS DOTING DOTTED DOUBLE DOUBLY DOUBTS DOUCHE DOUGHY DOURER DOURLY DOUSED
DOUSES DOVISH DOWELS DOWERS DOWNED DOWNER DOWSED DOWSER DOWSES DOYENS DOZENS DOZIER DOZILY DOZING
DRABLY DRAFTS DRAFTY DRAGGY DRAGON DRAINS DRAKES DRAMAS DRAPED DRAPER DRAPES DRAWER DRAWLS DREADS
DREAMS DREAMT DREAMY DREARY DREDGE DRENCH DRESSY DRIERS DRIEST DRIFTS DRILLS DRINKS DRIPPY DRIVEL
DRIVEN DRIVER DRIVES DROGUE DROIDS DROLLY DRONED DRONES DROOLS DROOPS DROOPY DROPSY DROVER DROVES
DROWNS DROWSE DROWSY DRUDGE DRUGGY DRUIDS DRUNKS DRUPES DRYADS DRYERS DRYING DUBBED DUBBER DUBBIN
DUCATS DUCKED DUDING DUELED DUELER DUENNA DUFFED DUFFER DUGOUT DULCET DULLED DULLER DUMBER DUMBLY
DUMBOS DUMDUM DUMPED DUMPER DUNCES DUNGED DUNKED DUNNED DUNNER DUPERS DUPING DUPLEX DURESS DURING
DUSTED DUSTER DUTIES DUVETS DWARFS DWEEBS DWELLS DYADIC DYBBUK DYEING DYNAMO EAGLES EAGLET EARBUD
EARFUL EARNED EARNER EARTHS EARTHY EARWAX EARWIG EASELS EASIER EASILY EASING EATERS EATERY EATING
EBBING ECHOED ECHOES ECHOIC ECLAIR ECZEMA EDDIED EDDIES EDEMAS EDGERS EDGIER EDGILY EDGING EDIBLE
EDICTS EDITED EDITOR EDUCED EDUCES EERIER EERILY EFFACE EFFECT EFFETE EFFIGY EFFING EFFORT EFFUSE
EGGCUP EGGING EGGNOG EGOISM EGOIST EGRESS EGRETS EIDERS EIGHTH EIGHTS EIGHTY EITHER EJECTS ELANDS
ELAPSE ELATED ELATES ELBOWS ELDERS ELDEST ELECTS ELEVEN ELFISH ELICIT ELIDED ELIDES ELITES ELIXIR
ELODEA ELOPED ELOPES ELUDED ELUDES ELVERS ELVISH EMAILS EMBALM EMBANK EMBARK EMBEDS EMBERS EMBLEM
EMBODY EMBOSS EMBRYO EMCEED EMCEES EMENDS EMERGE EMETIC EMIGRE EMOTED EMOTES EMPIRE EMPLOY ENABLE
ENACTS ENAMEL ENAMOR ENCAMP ENCASE ENCODE ENCORE ENCYST ENDEAR ENDING ENDIVE ENDOWS ENDUED ENDUES
ENDURE ENEMAS ENERGY ENFOLD ENGAGE ENGINE ENGRAM ENGULF ENIGMA ENJOIN ENJOYS ENLIST ENMESH ENMITY
ENOUGH ENRAGE ENRICH ENROLL ENROLS ENSIGN ENSUED ENSUES ENSURE ENTAIL ENTERS ENTICE ENTIRE ENTITY
ENTOMB ENTRAP ENTREE ENVIED ENVIES ENVOYS ENZYME EOLIAN EPOCHS EQUALS EQUATE EQUINE EQUIPS EQUITY
ERASED ERASER ERASES ERBIUM ERECTS ERMINE ERODED ERODES EROTIC ERRAND ERRANT ERRATA ERRING ERRORS
ERSATZ ERUCTS ERUPTS ESCAPE ESCHEW ESCORT ESCROW ESCUDO ESPIED ESPIES ESPRIT ESSAYS ESTATE ESTEEM
ESTERS ESTRUS ETCHED ETCHER ETCHES ETHANE ETHICS ETHNIC ETUDES EUCHRE EULOGY EUNUCH EUREKA EVADED
EVADER EVADES EVENED EVENER EVENLY EVENTS EVICTS EVILER EVILLY EVINCE EVOKED EVOKES EVOLVE EXACTS
EXALTS EXCEED EXCELS EXCEPT EXCESS EXCISE EXCITE EXCUSE EXEMPT EXERTS EXEUNT EXHALE EXHORT EXHUME
EXILED EXILES EXISTS EXITED EXODUS EXOTIC EXPAND EXPATS EXPECT EXPELS EXPEND EXPERT EXPIRE EXPIRY
EXPORT EXPOSE EXTANT EXTEND EXTENT EXTOLS EXTORT EXTRAS EXUDED EXUDES EXULTS EXURBS EYEFUL EYEING
EYELET EYELID FABLED FABLES FABRIC FACADE FACETS FACIAL FACILE FACING FACTOR FADING FAERIE FAFFED
FAGGED FAILED FAILLE FAINER FAINTS FAIRER FAIRLY FAITHS FAJITA FAKERS FAKING FAKIRS FALCON FALLEN
FALLOW FALSER FALSIE FALTER FAMILY FAMINE FAMISH FAMOUS FANBOY FANDOM FANGED FANNED FARADS FARCES
FARINA FARING FARMED FARMER FARROW FARTED FASCIA FASTED FASTEN FASTER FATHER FATHOM FATING FATSOS
FATTEN FATTER FATWAS FAUCET FAULTS FAULTY FAUNAS FAVORS FAVOUR FAWNED FAWNER FAXING FAYEST FAZING
FEALTY FEARED FEASTS FECUND FEDORA FEEBLE FEEBLY FEEDER FEELER FEIGNS FEINTS FEISTY FELINE FELLAS
FELLED FELLER FELLOW FELONS FELONY FELTED FEMALE FEMURS FENCED FENCER FENCES FENDED FENDER FENNEL
FERRET FERRIC FERULE FERVID FERVOR FESSED FESSES FESTAL FESTER FETING FETISH FETTER FETTLE FEUDAL
FEUDED FEVERS FEWEST FEZZES FIANCE FIASCO FIBBED FIBBER FIBERS FIBRES FIBRIL FIBRIN FIBULA FICHES
FICHUS FICKLE FIDDLE FIDDLY FIDGET FIELDS FIENDS FIERCE FIESTA FIFERS FIFTHS FIGHTS FIGURE FILERS
FILIAL FILING FILLED FILLER FILLET FILLIP FILMED FILTER FILTHY FINALE FINALS FINDER FINELY FINERY
FINEST FINGER FINIAL FINING FINISH FINITE FINKED FINNED FIRERS FIRING FIRMED FIRMER FIRMLY FIRSTS
FIRTHS FISCAL FISHED FISHER FISHES FITFUL FITTED FITTER FIVERS FIXATE FIXERS FIXING FIXITY FIZZED
FIZZES FIZZLE FJORDS FLABBY FLACKS FLAGON FLAILS FLAIRS FLAKED FLAKES FLAMBE FLAMED FLAMER FLAMES
FLANGE FLANKS FLARED FLARES FLASHY FLASKS FLATLY FLATUS FLAUNT FLAVOR FLAWED FLAXEN FLAYED FLECKS
FLEECE FLEECY FLEETS FLESHY FLEXED FLEXES FLICKS FLIERS FLIEST FLIGHT FLIMSY FLINCH FLINGS FLINTS
FLINTY FLIPPY FLIRTS FLIRTY FLOATS FLOCKS FLOODS FLOORS FLOOZY FLOPPY FLORAL FLORAS FLORET FLORID
FLORIN FLOSSY FLOURS FLOURY FLOUTS FLOWED FLOWER FLUENT FLUFFS FLUFFY FLUIDS FLUKES FLUMES FLUNKS
FLUNKY FLURRY FLUTED FLUTES FLUXED FLUXES FLYBYS FLYERS FLYING FLYWAY FOALED FOAMED FOBBED FODDER
FOETAL FOGGED FOGIES FOIBLE FOILED FOISTS FOLDED FOLDER FOLIOS FOLKSY FOLLOW FOMENT FONDER FONDLE
FONDLY FONDUE FOOBAR FOODIE FOOLED FOOTED FOOTER FOOTIE FORAGE FORAYS FORBID FORCED FORCES FORDED
FOREGO FOREST FORGED FORGER FORGES FORGET FORGOT FORKED FORMAL FORMAT FORMED FORMER FORMIC FORTES
FORUMS FOSSIL FOSTER FOUGHT FOULED FOULER FOULLY FOUNDS FOUNTS FOURTH FOWLED FOXIER FOXILY FOXING
FOYERS FRACAS FRACKS FRAMED FRAMER FRAMES FRANCS FRANKS FRAPPE FRAUDS FRAYED FREAKS FREAKY FREELY
FREEST FREEZE FRENCH FRENZY FRESCO FRIARS FRIARY FRIDGE FRIEND FRIEZE FRIGHT FRIGID FRILLS FRILLY
FRINGE FRISKS FRISKY FRIZZY FROCKS FROLIC FRONDS FRONTS FROSTS FROSTY FROTHS FROTHY FROWNS FROWZY
FROZEN FRUGAL FRUITS FRUITY FRUMPS FRUMPY FRYERS FRYING FTPERS FTPING FUDDLE FUDGED FUDGES FUELED
FUGUES FUHRER FULLED FULLER FUMBLE FUMIER FUMING FUNDED FUNGAL FUNGUS FUNKED FUNNEL FUNNER FURIES
FURLED FURORS FURRED FURROW FUSEES FUSING FUSION FUSSED FUSSES FUTILE FUTONS FUTURE FUTZED FUTZES
FUZZED FUZZES GABBED GABBLE GABLED GABLES GADDED GADDER GADFLY GADGET GAFFED GAFFER GAFFES GAGGED
GAGGLE GAIETY GAINED GAINER GAITER GALAXY GALENA GALLED GALLEY GALLON GALLOP GALOOT GALORE GALOSH
GAMBIT GAMBLE GAMBOL GAMELY GAMEST GAMETE GAMIER GAMINE GAMING GAMINS GAMMAS GAMMON GAMUTS GANDER
GANGED GANNET GANTRY GAPING GARAGE GARBED GARBLE GARCON GARDEN GARGLE GARISH GARLIC GARNER GARNET
GARRET GARTER GASBAG GASHED GASHES GASKET GASMAN GASMEN GASPED GASSED GASSES GATEAU GATHER GATING
GATORS GAUCHE GAUCHO GAUGED GAUGES GAVELS GAWKED GAWPED GAYEST GAZEBO GAZERS GAZING GAZUMP GEARED
GECKOS GEDDIT GEEING GEEZER GEISHA GELCAP GELDED GELLED GENDER GENERA GENIAL GENIES GENIUS GENNED
GENOME GENRES GENTLE GENTLY GENTRY GEODES GERBIL GERUND GEWGAW GEYSER GHETTO GHOSTS GHOULS GIANTS
GIBBER GIBBET GIBBON GIBING GIBLET GIFTED GIGGED GIGGLE GIGGLY GIGOLO GILDED GILDER GILLIE GIMLET
GIMMES GIMPED GINGER GINKGO GINNED GIRDED GIRDER GIRDLE GIRTED GIRTHS GIVENS GIVERS GIVING GIZMOS
GLACES GLADES GLADLY GLANCE GLANDS GLARED GLARES GLASSY GLAZED GLAZES GLEAMS GLEANS GLIBLY GLIDED
GLIDER GLIDES GLINTS GLITCH GLITZY GLOATS GLOBAL GLOBED GLOBES GLOOMY GLOPPY GLOSSY GLOVED GLOVES
GLOWED GLOWER GLUIER GLUING GLUMLY GLUTEN GNARLS GNARLY GNAWED GNEISS GNOMES GNOMIC GOADED GOALIE
GOATEE GOBBED GOBBET GOBBLE GOBLET GOBLIN GODSON GOFERS GOGGLE GOINGS GOITER GOITRE GOLDEN GOLFED
GOLFER GONADS GONERS GONGED GOOBER GOODLY GOOFED GOOGLE GOOGLY GOOIER GOOSED GOOSES GOPHER GORGED
GORGES GORGON GORIER GORILY GORING GOSPEL GOSSIP GOTCHA GOTTEN GOUGED GOUGER GOUGES GOURDE GOURDS
GOVERN GOWNED GRABBY GRACED GRACES GRADED GRADER GRADES GRAFTS GRAHAM GRAINS GRAINY GRANDS GRANGE
GRANNY GRANTS GRAPES GRAPHS GRASPS GRASSY GRATED GRATER GRATES GRATIN GRATIS GRAVED GRAVEL GRAVEN
GRAVER GRAVES GRAVID GRAYED GRAYER GRAZED GRAZER GRAZES GREASE GREASY GREATS GREBES GREEDY GREENS
GREETS GREYED GREYER GRIEFS GRIEVE GRILLE GRILLS GRIMED GRIMES GRIMLY GRINDS GRINGO GRIPED GRIPER
GRIPES GRIPPE GRISLY GRITTY GROANS GROATS GROCER GROGGY GROINS GROOMS GROOVE GROOVY GROPED GROPER
GROPES GROTTO GROTTY GROUCH GROUND GROUPS GROUSE GROUTS GROVEL GROVES GROWER GROWLS GROWTH GRUBBY
GRUDGE GRUMPS GRUMPY GRUNGE GRUNGY GRUNTS GUARDS GUAVAS GUESTS GUFFAW GUIDED GUIDER GUIDES GUILDS
GUILTY GUINEA GUISES GUITAR GULAGS GULDEN GULLED GULLET GULPED GULPER GUMBOS GUMMED GUNMAN GUNMEN
GUNNED GUNNEL GUNNER GURGLE GURNEY GUSHED GUSHER GUSHES GUSSET GUSTED GUTTED GUTTER GUVNOR GUYING
GUZZLE GYPSUM GYRATE GYVING HABITS HACKED HACKER HACKLE HAGGIS HAGGLE HAILED HAIRDO HAIRED HAJJES
HAJJIS HALEST HALING HALITE HALLOO HALLOW HALOED HALTED HALTER HALVED HALVES HAMLET HAMMED HAMMER
HAMPER HANDED HANDLE HANGAR HANGED HANGER HANGUP HANKER HANKIE HANSOM HAPPEN HARASS HARBOR HARDEN
HARDER HARDLY HAREMS HARING HARKED HARLOT HARMED HARPED HARROW HASHED HASHES HASSLE HASTED HASTEN
HASTES HATBOX HATERS HATING HATPIN HATRED HATTED HATTER HAULED HAULER HAUNCH HAUNTS HAVENS HAVING
HAWING HAWKED HAWKER HAWSER HAYING HAYMOW HAZARD HAZELS HAZERS HAZIER HAZILY HAZING HAZMAT HEADED
HEADER HEALED HEALER HEALTH HEAPED HEARER HEARSE HEARTH HEARTS HEARTY HEATED HEATER HEATHS HEAVED
HEAVEN HEAVER HEAVES HECKLE HECTIC HECTOR HEDGED HEDGER HEDGES HEEDED HEEHAW HEELED HEFTED HEGIRA
HEIFER HEIGHT HEISTS HELIUM HELLOS HELMET HELOTS HELPED HELPER HELVES HEMMED HEMMER HEMPEN HENNAS
HEPPER HERALD HERBAL HERDED HERDER HEREBY HEREIN HEREOF HEREON HERESY HERETO HERMIT HERNIA HEROES
HEROIC HEROIN HERONS HERPES HETERO HEWERS HEWING HEXING HEYDAY HIATUS HICCUP HICKEY HIDDEN HIDERS
HIDING HIEING HIGHER HIGHLY HIJACK HIKERS HIKING HINDER HINGED HINGES HINTED HINTER HIPPED HIPPER
HIPPIE HIPPOS HIRING HISSED HISSES HITHER HITTER HIVING HOAGIE HOARDS HOARSE HOAXED HOAXER HOAXES
HOBBIT HOBBLE HOBNOB HOCKED HOCKEY HOEING HOGANS HOGGED HOGTIE HOICKS HOISTS HOKIER HOKING HOLDER
HOLDUP HOLIER HOLING HOLISM HOLLER HOLLOW HOMAGE HOMBRE HOMELY HOMERS HOMEYS HOMIER HOMILY HOMING
HOMINY HONCHO HONERS HONEST HONEYS HONING HONKED HONKER HONORS HONOUR HOODED HOODIE HOODOO HOOFED
HOOFER HOOKAH HOOKED HOOKER HOOKUP HOOPED HOOPLA HOORAY HOOTED HOOTER HOOVER HOOVES HOPING HOPPED
HOPPER HORDED HORDES HORNED HORNET HORRID HORROR HORSED HORSES HORSEY HOSIER HOSING HOSTED HOSTEL
HOTBED HOTBOX HOTELS HOTKEY HOTPOT HOTTED HOTTER HOUNDS HOURIS HOURLY HOUSED HOUSES HOVELS HOVERS
HOWDAH HOWLED HOWLER HOYDEN HUBBUB HUBCAP HUBRIS HUDDLE HUFFED HUGELY HUGEST HUGGED HULLED HULLER
HUMANE HUMANS HUMBLE HUMBLY HUMBUG HUMERI HUMMED HUMMER HUMMUS HUMORS HUMOUR HUMPED HUMPHS HUNGER
HUNGRY HUNKER HUNTED HUNTER HURDLE HURLED HURLER HURRAH HURTLE HUSHED HUSHES HUSKED HUSKER HUSSAR
HUSTLE HUZZAH HYBRID HYDRAS HYENAS HYMENS HYMNAL HYMNED HYPHEN HYPING HYSSOP IAMBIC IAMBUS IBEXES
IBIDEM IBISES ICEBOX ICECAP ICEMAN ICEMEN ICICLE ICIEST ICINGS ICKIER ICONIC IDEALS IDIOCY IDIOMS
IDIOTS IDLERS IDLEST IDLING IDYLLS IFFIER IGLOOS IGNITE IGNORE IGUANA IMAGED IMAGES IMBIBE IMBUED
IMBUES IMMUNE IMMURE IMPACT IMPAIR IMPALA IMPALE IMPART IMPEDE IMPELS IMPEND IMPERF IMPISH IMPORT
IMPOSE IMPOST IMPUGN IMPURE IMPUTE INANER INBORN INBRED INCEST INCHED INCHES INCING INCISE INCITE
INCOME INCURS INDEED INDENT INDICT INDIES INDIGO INDITE INDIUM INDOOR INDUCE INDUCT INFAMY INFANT
INFECT INFERS INFEST INFILL INFIRM INFLOW INFLUX INFORM INFUSE INGEST INGOTS INHALE INHERE INJECT
INJURE INJURY INKIER INKING INLAID INLAND INLAYS INLETS INLINE INMATE INMOST INNATE INNING INPUTS
INROAD INRUSH INSANE INSEAM INSECT INSERT INSETS INSIDE INSIST INSOLE INSTAR INSTEP INSULT INSURE
INTACT INTAKE INTEND INTENT INTERN INTERS INTONE INTROS INTUIT INURED INURES INVADE INVENT INVERT
INVEST INVITE INVOKE INWARD IODIDE IODINE IODIZE IONIZE IPECAC IREFUL IRENIC IRIDES IRISES IRKING
IRONED IRONIC IRRUPT ISLAND ISLETS ISOBAR ISOMER ISSUED ISSUER ISSUES ITALIC ITCHED ITCHES ITSELF
JABBED JABBER JABOTS JACKAL JACKED JACKET JADING JAGGED JAGUAR JAILED JAILER JALOPY JAMMED JANGLE
JAPANS JAPING JARFUL JARGON JARRED JASPER JAUNTS JAUNTY JAWING JAZZED JAZZES JEERED JEJUNA JEJUNE
JELLED JELLOS JENNET JERKED JERKIN JERSEY JESTED JESTER JETSAM JETTED JEWELS JIBBED JIBING JIGGED
JIGGER JIGGLE JIGGLY JIGSAW JIHADS JILTED JINGLE JINGLY JINKED JINXED JINXES JITNEY JIVING JOBBED
JOBBER JOCKEY JOCOSE JOCUND JOGGED JOGGER JOGGLE JOHNNY JOINED JOINER JOINTS JOISTS JOJOBA JOKERS
JOKIER JOKING JOLTED JOLTER JOSHED JOSHER JOSHES JOSTLE JOTTED JOTTER JOULES JOUNCE JOUNCY JOURNO
JOUSTS JOVIAL JOYFUL JOYING JOYOUS JUDDER JUDGED JUDGES JUGFUL JUGGED JUGGLE JUICED JUICER JUICES
JUJUBE JULEPS JUMBLE JUMBOS JUMPED JUMPER JUNCOS JUNGLE JUNIOR JUNKED JUNKER JUNKET JUNKIE JUNTAS
JURIES JURIST JURORS JUSTER JUSTLY JUTTED KABOOM KABUKI KAHUNA KAISER KAOLIN KAPPAS KARATE KARATS
KARMIC KAYAKS KAYOED KAZOOS KEBABS KEELED KEENED KEENER KEENLY KEEPER KELVIN KENNED KENNEL KERNEL
KETTLE KEYING KEYPAD KHAKIS KIBBLE KIBITZ KIBOSH KICKED KICKER KIDDED KIDDER KIDDIE KIDDOS KIDNAP
KIDNEY KILLED KILLER KILNED KILTED KILTER KIMONO KINDER KINDLE KINDLY KINGLY KINKED KIOSKS KIPPED
KIPPER KIRSCH KISMET KISSED KISSER KISSES KITING KITSCH KITTED KITTEN KLAXON KLUDGE KLUGED KLUGES
KLUTZY KNACKS KNAVES KNEADS KNEELS KNELLS KNIFED KNIFES KNIGHT KNIVES KNOBBY KNOCKS KNOLLS KNOTTY
KNURLS KOALAS KOPECK KOSHER KOWTOW KRAALS KRAUTS KRONER KRONOR KRONUR KUCHEN KUDZUS KVETCH LABELS
LABIAL LABILE LABIUM LABORS LABOUR LACIER LACING LACKED LACKEY LACTIC LACUNA LADDER LADDIE LADIES
LADING LADLED LADLES LAGERS LAGGED LAGOON LAIRDS LAMBDA LAMBED LAMELY LAMENT LAMERS LAMEST LAMINA
LAMING LAMMED LANAIS LANCED LANCER LANCES LANCET LANDAU LANDED LANDER LANKER LANKLY LAPDOG LAPELS
LAPINS LAPPED LAPPET LAPSED LAPSES LAPTOP LARDED LARDER LARGER LARGES LARGOS LARIAT LARKED LARVAE
LARVAL LARYNX LASERS LASHED LASHES LASING LASSES LASSIE LASSOS LASTED LASTLY LATELY LATENT LATEST
LATHED LATHER LATHES LATISH LATTER LATTES LAUDED LAUGHS LAUNCH LAUREL LAVAGE LAVING LAVISH LAWFUL
LAWMAN LAWMEN LAWYER LAXEST LAXITY LAYERS LAYING LAYMAN LAYMEN LAYOFF LAYOUT LAYUPS LAZIED LAZIER
LAZIES LAZILY LAZING LEADED LEADEN LEADER LEAFED LEAGUE LEAKED LEANED LEANER LEAPED LEAPER LEARNS
LEASED LEASER LEASES LEAVED LEAVEN LEAVER LEAVES LECHED LECHER LECHES LEDGER LEDGES LEERED LEEWAY
LEFTER LEGACY LEGALS LEGATE LEGATO LEGEND LEGGED LEGION LEGMAN LEGMEN LEGUME LEMMAS LEMONS LEMONY
LEMURS LENDER LENGTH LENSES LENTIL LEPERS LEPTON LESION LESSEE LESSEN LESSER LESSON LESSOR LETHAL
LETTER LETUPS LEVEES LEVELS LEVERS LEVIED LEVIER LEVIES LEVITY LEWDER LEWDLY LEXERS LIABLE LIAISE
LIBBER LIBELS LIBIDO LICHEN LICKED LIDDED LIEDER LIEFER LIEGES LIFERS LIFTED LIFTER LIGATE LIGHTS
LIKELY LIKENS LIKEST LIKING LILACS LILIES LILTED LIMBER LIMBOS LIMEYS LIMIER LIMING LIMITS LIMNED
LIMPED LIMPER LIMPET LIMPID LIMPLY LINAGE LINDEN LINEAL LINEAR LINENS LINERS LINEUP LINGER LINING
LINKED LINKER LINKUP LINNET LINTED LINTEL LIPIDS LIPPED LIQUID LIQUOR LISPED LISPER LISTED LISTEN
LITANY LITCHI LITERS LITHER LITMUS LITRES LITTER LITTLE LIVELY LIVENS LIVERS LIVERY LIVEST LIVING
LIZARD LLAMAS LLANOS LOADED LOADER LOAFED LOAFER LOANED LOANER LOATHE LOAVES LOBBED LOBBER LOCALE
LOCALS LOCATE LOCKED LOCKER LOCKET LOCKUP LOCUMS LOCUST LODGED LODGER LODGES LOFTED LOGGED LOGGER
LOGGIA LOGIER LOGINS LOGJAM LOGOFF LOGONS LOGOUT LOITER LOLCAT LOLLED LOLLOP LONELY LONERS LONGED
LONGER LOOFAH LOOKED LOOKER LOOKUP LOOMED LOONIE LOOPED LOOSED LOOSEN LOOSER LOOSES LOOTED LOOTER
LOPING LOPPED LORDED LORDLY LOSERS LOSING LOSSES LOTION LOUCHE LOUDER LOUDLY LOUGHS LOUNGE LOURED
LOUSED LOUSES LOUVER LOUVRE LOVELY LOVERS LOVEYS LOVING LOWBOY LOWERS LOWEST LOWING LOWISH LUBBER
LUBING LUCKED LUFFED LUGGED LUGGER LULLED LUMBAR LUMBER LUMMOX LUMPED LUMPEN LUNACY LUNGED LUNGES
LUPINE LURING LURKED LURKER LUSHER LUSHES LUSHLY LUSTED LUSTER LUSTRE LUXURY LYCEUM LYNXES LYRICS
MACAWS MACING MACRON MACROS MADAME MADAMS MADCAP MADDEN MADDER MADMAN MADMEN MADRAS MAFIAS MAGGOT
MAGICS MAGNET MAGNUM MAGPIE MAHOUT MAIDEN MAILED MAILER MAIMED MAINLY MAIZES MAJORS MAKERS MAKEUP
MAKING MALADY MALICE MALIGN MALLET MALLOW MALTED MAMBAS MAMBOS MAMMAL MAMMON MANAGE MANANA MANEGE
MANFUL MANGED MANGER MANGLE MANIAC MANIAS MANICS MANILA MANIOC MANNED MANNER MANORS MANQUE MANSES
MANTAS MANTEL MANTES MANTIS MANTLE MANTRA MANUAL MANURE MAPLES MAPPED MAPPER MARACA MARAUD MARBLE
MARGIN MARINA MARINE MARKED MARKER MARKET MARKKA MARKUP MARLIN MARMOT MAROON MARQUE MARRED MARROW
MARSHY MARTEN MARTIN MARTYR MARVEL MASCOT MASERS MASHED MASHER MASHES MASHUP MASKED MASKER MASONS
MASQUE MASSED MASSES MASSIF MASTED MASTER MASTIC MATERS MATEYS MATING MATINS MATRIX MATRON MATTED
MATTER MATTES MATURE MATZOH MATZOS MATZOT MAULED MAULER MAVENS MAXIMS MAXING MAYBES MAYDAY MAYFLY
MAYHEM MAYORS MEADOW MEAGER MEAGRE MEANER MEANIE MEANLY MEASLY MECCAS MEDALS MEDDLE MEDIAL MEDIAN
MEDIAS MEDICO MEDICS MEDIUM MEDLEY MEDUSA MEEKER MEEKLY MELDED MELEES MELLOW MELODY MELONS MELTED
MEMBER MEMOIR MEMORY MENACE MENAGE MENDED MENDER MENIAL MENINX MENSCH MENSES MENTAL MENTOR MEOWED
MERCER MERELY MEREST MERGED MERGER MERGES MERINO MERITS MERMAN MERMEN MESCAL MESHED MESHES MESONS
MESSED MESSES METALS METEOR METERS METHOD METHYL METIER METING METRES METRIC METROS METTLE MEWING
MEWLED MEZZOS MIASMA MICKEY MICRON MICROS MIDAIR MIDDAY MIDDEN MIDDLE MIDGES MIDGET MIDRIB MIDWAY
MIFFED MIGHTY MIKADO MIKING MILADY MILDER MILDEW MILDLY MILERS MILIEU MILKED MILKER MILLED MILLER
MILLET MILTED MIMICS MIMING MIMOSA MINCED MINCER MINCES MINDED MINDER MINERS MINGLE MINIMS MINING
MINION MINNOW MINORS MINTED MINTER MINUET MINUTE MINXES MIRAGE MIRIER MIRING MIRROR MISCUE MISDID
MISERS MISERY MISFIT MISHAP MISLAY MISLED MISSAL MISSED MISSES MISSUS MISTED MISTER MISUSE MITERS
MITRED MITRES MITTEN MIXERS MIXING MIZZEN MOANED MOANER MOATED MOBBED MOBILE MOCKED MOCKER MODALS
MODDED MODELS MODEMS MODERN MODEST MODIFY MODISH MODULE MODULO MOGGIE MOGULS MOHAIR MOIETY MOILED
MOIRES MOLARS MOLDED MOLDER MOLEST MOLTED MOLTEN MOLTER MOMENT MONEYS MONGER MONGOL MONIES MONISM
MONIST MONKEY MONODY MONTHS MOOING MOONED MOORED MOOTED MOPEDS MOPERS MOPIER MOPING MOPISH MOPPED
MOPPET MORALE MORALS MORASS MORAYS MORBID MORELS MORGUE MORONS MOROSE MORPHS MORROW MORSEL MORTAL
MORTAR MOSAIC MOSEYS MOSHED MOSHES MOSQUE MOSSES MOSTLY MOTELS MOTETS MOTHER MOTIFS MOTILE MOTION
MOTIVE MOTLEY MOTORS MOTTLE MOULDS MOULDY MOULTS MOUNDS MOUNTS MOURNS MOUSED MOUSER MOUSES MOUSSE
MOUTHS MOUTHY MOUTON MOVERS MOVIES MOVING MOWERS MOWING MUCKED MUCOUS MUDDLE MUESLI MUFFED MUFFIN
MUFFLE MUFTIS MUGFUL MUGGED MUGGER MUGGLE MUKLUK MULCTS MULISH MULLAH MULLED MULLET MUMBLE MUMMER
MUNGED MURALS MURDER MURMUR MUSCAT MUSCLE MUSCLY MUSEUM MUSHED MUSHER MUSHES MUSICS MUSING MUSKEG
MUSKET MUSKIE MUSKOX MUSLIN MUSSED MUSSEL MUSSES MUSTER MUTANT MUTATE MUTELY MUTEST MUTING MUTINY
MUTTER MUTTON MUTUAL MUUMUU MUZZLE MYOPIA MYOPIC MYRIAD MYRTLE MYSELF MYSTIC MYTHIC NABBED NABOBS
NACHOS NADIRS NAFFER NAGGED NAGGER NAIADS NAILED NAIVER NAMELY NAMING NAPALM NAPKIN NAPPED NAPPER
NARROW NASALS NATION NATIVE NATTER NATURE NAUGHT NAUSEA NAVELS NAVIES NEARBY NEARED NEARER NEARLY
NEATEN NEATER NEATLY NEBULA NECKED NECTAR NEEDED NEEDLE NEGATE NEIGHS NELSON NEOCON NEPHEW NERVED
NERVES NESTED NESTLE NETHER NETTED NETTER NETTLE NEURAL NEURON NEUTER NEWBIE NEWELS NEWEST NEWTON
NIACIN NIBBLE NICELY NICEST NICETY NICHES NICKED NICKEL NICKER NICKLE NIECES NIGGLE NIGHER NIGHTS
NIMBLE NIMBLY NIMBUS NIMROD NINETY NINJAS NINTHS NIPPED NIPPER NIPPLE NITWIT NIXING NOBBLE NOBLER
NOBLES NOBODY NODDED NODDLE NODULE NOGGIN NOISED NOISES NOMADS NONAGE NONCOM NONFAT NOODLE NOOKIE
NOOSES NORMAL NOSHED NOSHER NOSHES NOSIER NOSILY NOSING NOTARY NOTATE NOTICE NOTIFY NOTING NOTION
NOUGAT NOUGHT NOVELS NOVENA NOVENE NOVICE NOWAYS NOWISE NOZZLE NUANCE NUBBIN NUBILE NUCLEI NUDEST
NUDGED NUDGES NUDISM NUDIST NUDITY NUGGET NUKING NUMBED NUMBER NUMBLY NUNCIO NURSED NURSER NURSES
NUTMEG NUTRIA NUTTED NUTTER NUZZLE NYBBLE NYLONS NYMPHO NYMPHS OAFISH OARING OBEYED OBJECT OBLATE
OBLIGE OBLONG OBOIST OBSESS OBTAIN OBTUSE OCCULT OCCUPY OCCURS OCEANS OCELOT OCKERS OCTANE OCTAVE
OCTAVO OCTETS OCULAR ODDEST ODDITY ODIOUS ODORED ODOURS OEUVRE OFFEND OFFERS OFFICE OFFING OFFISH
OFFSET OGLERS OGLING OGRESS OILCAN OILIER OILING OILMAN OILMEN OINKED OKAPIS OLDEST OLDIES OLDISH
OLIVES OMEGAS OMELET ONIONS ONLINE ONRUSH ONSETS ONSIDE ONUSES ONWARD ONYXES OODLES OOHING OOZIER
OOZING OPAQUE OPENED OPENER OPENLY OPERAS OPIATE OPINED OPINES OPPOSE OPTICS OPTIMA OPTING OPTION
OPUSES ORACLE ORALLY ORANGE ORATED ORATES ORATOR ORBITS ORCHID ORDAIN ORDEAL ORDERS ORDURE ORGANS
ORGASM ORGIES ORIELS ORIENT ORIGIN ORIOLE ORISON ORMOLU ORNATE ORNERY ORPHAN OSIERS OSMIUM OSPREY
OSSIFY OSTLER OTHERS OTIOSE OTTERS OUNCES OUSTED OUSTER OUTAGE OUTBID OUTBOX OUTCRY OUTDID OUTFIT
OUTFOX OUTGUN OUTHIT OUTING OUTLAW OUTLAY OUTLET OUTPUT OUTRAN OUTRUN OUTSET OUTWIT OVERDO OVERLY
OVOIDS OVULAR OVULES OWLETS OWLISH OWNERS OWNING OXBOWS OXCART OXFORD OXIDES OXTAIL OXYGEN OYSTER
PABLUM PACERS PACIER PACIFY PACING PACKED PACKER PACKET PADDED PADDLE PADRES PAEANS PAELLA PAGANS
PAGERS PAGING PAGODA PAINED PAINTS PAIRED PAJAMA PALACE PALATE PALELY PALEST PALING PALISH PALLED
PALLET PALLID PALLOR PALMED PALTRY PAMPAS PAMPER PANAMA PANDAS PANDER PANELS PANICS PANNED PANTED
PANTIE PANTOS PANTRY PAPACY PAPAYA PAPERS PAPERY PAPIST PAPYRI PARADE PARCEL PARDON PARENT PARERS
PARIAH PARING PARISH PARITY PARKAS PARKED PARLAY PARLEY PARLOR PARODY PAROLE PARRED PARROT PARSEC
PARSED PARSER PARSES PARSON PARTED PARTLY PASCAL PASHAS PASSED PASSEL PASSER PASSES PASSIM PASTAS
PASTED PASTEL PASTES PASTIE PASTOR PASTRY PATCHY PATENT PATHOS PATINA PATINE PATIOS PATOIS PATROL
PATRON PATTED PATTER PAUNCH PAUPER PAUSED PAUSES PAVING PAWING PAWNED PAWPAW PAYDAY PAYEES PAYERS
PAYING PAYOFF PAYOLA PAYOUT PEACES PEACHY PEAHEN PEAKED PEALED PEANUT PEARLS PEARLY PEBBLE PEBBLY
PECANS PECKED PECKER PECTIC PECTIN PEDALO PEDALS PEDANT PEDDLE PEEING PEEKED PEELED PEELER PEEPBO
PEEPED PEEPER PEERED PEEVED PEEVES PEEWEE PEEWIT PEGGED PELLET PELMET PELTED PELVIC PELVIS PENCIL
PENDED PENILE PENMAN PENMEN PENNED PENNON PENURY PEOPLE PEPPED PEPPER PEPSIN PEPTIC PERILS PERIOD
PERISH PERKED PERMED PERMIT PERSON PERTER PERTLY PERUKE PERUSE PESETA PESTER PESTLE PETALS PETARD
PETERS PETITE PETREL PETROL PETTED PEWEES PEWITS PEWTER PEYOTE PHAGES PHALLI PHASED PHASES PHENOL
PHENOM PHIALS PHLEGM PHLOEM PHOBIA PHOBIC PHOEBE PHONED PHONES PHONIC PHOOEY PHOTON PHOTOS PHRASE
PHYLUM PHYSIC PHYSIO PIANOS PIAZZA PICKAX PICKED PICKER PICKET PICKLE PICKUP PICNIC PICOTS PIDDLE
PIDDLY PIDGIN PIECED PIECES PIEING PIERCE PIFFLE PIGEON PIGGED PIGLET PIGPEN PIGSTY PIKERS PIKING
PILAFS PILEUP PILFER PILING PILLAR PILLED PILLOW PILOTS PIMPED PIMPLE PIMPLY PINATA PINCER PINGED
PINIER PINING PINION PINKED PINKER PINKIE PINKOS PINNED PINONS PINTOS PINUPS PINYIN PINYON PIPERS
PIPING PIPITS PIPPED PIPPIN PIQUED PIQUES PIRACY PIRATE PIROGI PISSED PISSER PISSES PISTES PISTIL
PISTOL PISTON PITIED PITIES PITONS PITTAS PITTED PIVOTS PIXELS PIXIES PIZZAS PLACED PLACER PLACES
PLACID PLAGUE PLAICE PLAIDS PLAINS PLAINT PLAITS PLANAR PLANED PLANER PLANES PLANET PLANKS PLANTS
PLAQUE PLASMA PLATED PLATEN PLATES PLATYS PLAYED PLAYER PLAZAS PLEADS PLEASE PLEATS PLEBBY PLEBES
PLEDGE PLENTY PLENUM PLEURA PLEXUS PLIANT PLIERS PLIGHT PLINTH PLONKS PLOVER PLOWED PLUCKS PLUCKY
PLUGIN PLUMBS PLUMED PLUMES PLUMMY PLUMPS PLUNGE PLUNKS PLURAL PLUSES PLUSHY PLYING POCKED POCKET
PODDED PODIUM POETIC POETRY POGROM POINTS POINTY POISED POISES POISON POKERS POKEYS POKIER POKING
POLICE POLICY POLING POLIOS POLISH POLITE POLITY POLKAS POLLED POLLEN POLYPS POMADE POMMEL POMPOM
PONCED PONCES PONCHO PONDER PONGED PONGEE PONIED PONIES POODLE POOHED POOING POOLED POOPED POORER
POORLY POPGUN POPLAR POPLIN POPPAS POPPED POPPER POPPET PORING PORKER POROUS PORTAL PORTED PORTER
PORTLY POSERS POSEUR POSHER POSIES POSING POSITS POSSES POSSUM POSTAL POSTED POSTER POSTIE POTASH
POTATO POTENT POTFUL POTHER POTION POTPIE POTTED POTTER POUFFE POUNCE POUNDS POURED POUTED POUTER
POWDER POWERS POWWOW PRAISE PRANCE PRANGS PRANKS PRATED PRATER PRATES PRAWNS PRAYED PRAYER PREACH
PRECIS PREENS PREFAB PREFER PREFIX PRELIM PREMED PREMIX PRENUP PREPAY PREPPY PRESET PRESTO PRETAX
PRETTY PREWAR PREYED PRICED PRICES PRICEY PRICKS PRIDED PRIDES PRIERS PRIEST PRIMAL PRIMED PRIMER
PRIMES PRIMLY PRIMPS PRINCE PRINTS PRIONS PRIORS PRIORY PRISMS PRISON PRISSY PRIVET PRIZED PRIZES
PROBED PROBES PROFIT PROLES PROLIX PROMOS PROMPT PRONGS PRONTO PROOFS PROPEL PROPER PROTON PROVED
PROVEN PROVES PROWLS PRUDES PRUNED PRUNER PRUNES PRYING PSALMS PSEUDO PSEUDS PSEUDY PSHAWS PSYCHE
PSYCHO PSYCHS PUBLIC PUCKER PUDDLE PUEBLO PUFFED PUFFER PUFFIN PUKING PULING PULLED PULLER PULLET
PULLEY PULPED PULPIT PULSAR PULSED PULSES PUMICE PUMMEL PUMPED PUMPER PUNCHY PUNDIT PUNIER PUNISH
PUNKER PUNNED PUNNET PUNTED PUNTER PUPATE PUPILS PUPPED PUPPET PURDAH PUREED PUREES PURELY PUREST
PURGED PURGER PURGES PURIFY PURINE PURISM PURIST PURITY PURLED PURPLE PURRED PURSED PURSER PURSES
PURSUE PURVEY PUSHED PUSHER PUSHES PUSSES PUTOUT PUTRID PUTSCH PUTTED PUTTEE PUTTER PUTZES PUZZLE
PWNING PYJAMA PYLONS PYLORI PYRITE PYTHON QUACKS QUAFFS QUAHOG QUAILS QUAINT QUAKED QUAKES QUALMS
QUANGO QUANTA QUARKS QUARRY QUARTO QUARTS QUARTZ QUASAR QUAVER QUEASY QUEENS QUEERS QUELLS QUENCH
QUESTS QUEUED QUEUES QUICHE QUIETS QUIFFS QUILLS QUILTS QUINCE QUINES QUINSY QUINTS QUIRES QUIRKS
QUIRKY QUIRTS QUIVER QUOINS QUOITS QUORUM QUOTAS QUOTED QUOTES QWERTY RABBET RABBIS RABBIT RABBLE
RABIES RACEME RACERS RACIAL RACIER RACILY RACING RACISM RACIST RACKED RACKET RADARS RADIAL RADIOS
RADISH RADIUM RADIUS RAFFIA RAFFLE RAFTED RAFTER RAGBAG RAGGED RAGING RAGLAN RAGOUT RAGTAG RAIDED
RAIDER RAILED RAINED RAISED RAISER RAISES RAISIN RAJAHS RAKING RAKISH RAMBLE RAMIFY RAMJET RAMMED
RAMROD RANCID RANCOR RANDOM RANEES RANGED RANGER RANGES RANKED RANKER RANKLE RANKLY RANSOM RANTED
RANTER RAPERS RAPIDS RAPIER RAPINE RAPING RAPIST RAPPED RAPPEL RAPPER RAPTLY RAPTOR RAREFY RARELY
RAREST RARING RARITY RASCAL RASHER RASHES RASHLY RASPED RASTER RATBAG RATERS RATHER RATIFY RATING
RATION RATIOS RATTAN RATTED RATTER RATTLE RATTLY RAVAGE RAVELS RAVENS RAVERS RAVINE RAVING RAVISH
RAWEST RAZING RAZORS RAZZED RAZZES REACTS READER REALER REALLY REALMS REALTY REAMED REAMER REAPED
REAPER REARED REARMS REASON REBATE REBELS REBIDS REBIND REBOIL REBOOT REBORN REBUFF REBUKE REBURY
REBUTS RECALL RECANT RECAPS RECAST RECCES RECEDE RECENT RECESS RECIPE RECITE RECKON RECOIL RECONS
RECOOK RECOPY RECORD RECOUP RECTAL RECTOR RECTOS RECTUM RECURS REDACT REDCAP REDDEN REDDER REDEEM
REDIAL REDOES REDONE REDRAW REDREW REDUCE REDYED REDYES REECHO REEDIT REEFED REEFER REEKED REELED
REEVES REFACE REFERS REFFED REFILE REFILL REFINE REFITS REFLEX REFOLD REFORM REFUEL REFUGE REFUND
REFUSE REFUTE REGAIN REGALE REGARD REGENT REGEXP REGGAE REGIME REGION REGRET REGREW REGROW REHABS
REHANG REHASH REHEAR REHEAT REHIRE REHUNG REIGNS REINED REJECT REJIGS REJOIN RELAID RELATE RELAYS
RELENT RELICS RELIED RELIEF RELIES RELINE RELISH RELIST RELIVE RELOAD REMADE REMAIN REMAKE REMAND
REMAPS REMARK REMEDY REMELT REMIND REMISS REMITS REMOLD REMOTE REMOVE RENAME RENDER RENEGE RENEWS
RENNET RENNIN RENOWN RENTAL RENTED RENTER REOPEN REORGS REPACK REPAID REPAIR REPAST REPAVE REPAYS
REPEAL REPEAT REPELS REPENT REPINE REPLAY REPORT REPOSE REPUTE REREAD RERUNS RESALE RESCUE RESEAL
RESEED RESELL RESEND RESENT RESETS RESEWN RESEWS RESHIP RESIDE RESIGN RESINS RESIST RESITS RESOLD
RESOLE RESORT RESOWN RESOWS RESTED RESULT RESUME RETAIL RETAIN RETAKE RETELL RETEST RETIED RETIES
RETINA RETIRE RETOLD RETOOK RETOOL RETORT RETROD RETROS RETURN RETYPE REUSED REUSES REVAMP REVEAL
REVELS REVERB REVERE REVERS REVERT REVIEW REVILE REVISE REVIVE REVOKE REVOLT REVUES REVVED REWARD
REWARM REWASH REWEDS REWIND REWIRE REWORD REWORK REWOVE REZONE RHESUS RHEUMY RHINOS RHYMED RHYMER
RHYMES RHYTHM RIBALD RIBBED RIBBER RIBBON RICERS RICHER RICHES RICHLY RICING RICKED RIDDEN RIDDLE
RIDERS RIDGED RIDGES RIDING RIFEST RIFFED RIFFLE RIFLED RIFLER RIFLES RIFTED RIGGED RIGGER RIGHTO
RIGHTS RIGORS RIGOUR RILING RIMING RIMMED RINGED RINGER RINSED RINSES RIOTED RIOTER RIPELY RIPENS
RIPEST RIPOFF RIPPED RIPPER RIPPLE RIPPLY RIPSAW RISERS RISING RISKED RISQUE RITUAL RIVALS RIVERS
RIVETS RIVING RIYALS ROADIE ROAMED ROAMER ROARED ROARER ROASTS ROBBED ROBBER ROBING ROBINS ROBOTS
ROBUST ROCKED ROCKER ROCKET ROCOCO RODENT RODEOS ROGERS ROGUES ROILED ROLLED ROLLER ROMEOS ROMPED
ROMPER RONDOS ROOFED ROOFER ROOKED ROOKIE ROOMED ROOMER ROOSTS ROOTED ROOTER ROPERS ROPIER ROPING
ROSARY ROSIER ROSILY ROSINS ROSTER ROTARY ROTATE ROTGUT ROTORS ROTTED ROTTEN ROTTER ROTUND ROUBLE
ROUGED ROUGES ROUGHS ROUNDS ROUSED ROUSES ROUSTS ROUTED ROUTER ROUTES ROVERS ROVING ROWANS ROWELS
ROWERS ROWING ROYALS RUBATO RUBBED RUBBER RUBBLE RUBIER RUBIES RUBLES RUBRIC RUCHED RUCKED RUCKUS
RUDDER RUDELY RUDEST RUEFUL RUFFED RUFFLE RUFFLY RUGGED RUGGER RUGRAT RUINED RULERS RULING RUMBAS
RUMBLE RUMMER RUMORS RUMOUR RUMPLE RUMPLY RUMPUS RUNLET RUNNEL RUNNER RUNOFF RUNWAY RUPEES RUPIAH
RUSHED RUSHER RUSHES RUSSET RUSTED RUSTIC RUSTLE RUTTED SABERS SABLES SABOTS SABRAS SABRES SACHEM
SACHET SACKED SACRED SACRUM SADDEN SADDER SADDLE SADHUS SADISM SADIST SAFARI SAFELY SAFEST SAFETY
SAGELY SAGEST SAGGED SAHIBS SAILED SAILOR SAINTS SALAAM SALADS SALAMI SALARY SALINE SALIVA SALLOW
SALMON SALONS SALOON SALSAS SALTED SALTER SALUTE SALVED SALVER SALVES SALVOS SAMBAS SAMOSA SAMPAN
SAMPLE SANDAL SANDED SANDER SANELY SANEST SANITY SAPPED SAPPER SARGES SARNIE SARONG SASHAY SASHES
SASSED SASSES SATEEN SATING SATINY SATIRE SATORI SATRAP SATYRS SAUCED SAUCER SAUCES SAUNAS SAUTES
SAVAGE SAVANT SAVERS SAVING SAVIOR SAVORS SAVORY SAVOUR SAVOYS SAWFLY SAWING SAWYER SAYING SCABBY
SCALAR SCALDS SCALED SCALES SCALPS SCAMPI SCAMPS SCANTS SCANTY SCARAB SCARCE SCARED SCARES SCARFS
SCARPS SCATTY SCENES SCENIC SCENTS SCHEMA SCHEME SCHISM SCHIST SCHIZO SCHLEP SCHNOZ SCHOOL SCHUSS
SCHWAS SCIONS SCOFFS SCOLDS SCONCE SCONES SCOOPS SCOOTS SCOPED SCOPES SCORCH SCORED SCORER SCORES
SCORNS SCOTCH SCOURS SCOUTS SCOWLS SCRAGS SCRAMS SCRAPE SCRAPS SCRAWL SCREAM SCREED SCREEN SCREES
SCREWS SCREWY SCRIBE SCRIMP SCRIMS SCRIPS SCRIPT SCROGS SCROLL SCROTA SCRUBS SCRUFF SCRUMP SCRUMS
SCUBAS SCUFFS SCULLS SCULPT SCUMMY SCURFY SCURRY SCURVY SCUZZY SCYTHE SEABED SEALED SEALER SEAMAN
SEAMED SEAMEN SEANCE SEARCH SEARED SEASON SEATED SEAWAY SECANT SECEDE SECOND SECRET SECTOR SECURE
SEDANS SEDATE SEDUCE SEEDED SEEDER SEEING SEEKER SEEMED SEEMLY SEEPED SEESAW SEETHE SEGUED SEGUES
SEINED SEINER SEINES SEIZED SEIZES SELDOM SELECT SELFIE SELLER SELVES SENATE SENDER SENILE SENIOR
SENORA SENORS SENSED SENSES SENSOR SENTRY SEPALS SEPSIS SEPTET SEPTIC SEPTUM SEQUEL SEQUIN SERAPE
SERAPH SERENE SEREST SERIAL SERIES SERIFS SERMON SEROUS SERUMS SERVED SERVER SERVES SERVOS SESAME
SETTEE SETTER SETTLE SETUPS SEVENS SEVERE SEVERS SEWAGE SEWERS SEWING SEXIER SEXILY SEXING SEXISM
SEXIST SEXPOT SEXTET SEXTON SEXUAL SHABBY SHACKS SHADED SHADES SHADOW SHAFTS SHAGGY SHAKEN SHAKER
SHAKES SHALOM SHAMAN SHAMED SHAMES SHANDY SHANKS SHANTY SHAPED SHAPES SHARDS SHARED SHARER SHARES
SHARIA SHARKS SHARPS SHAVED SHAVEN SHAVER SHAVES SHAWLS SHEARS SHEATH SHEAVE SHEENY SHEERS SHEETS
SHEIKH SHEIKS SHEILA SHEKEL SHELLS SHELVE SHERRY SHEWED SHIELD SHIEST SHIFTS SHIFTY SHILLS SHIMMY
SHINED SHINER SHINES SHINNY SHIRES SHIRKS SHIRRS SHIRTS SHIRTY SHIVER SHOALS SHOATS SHOCKS SHODDY
SHOGUN SHOOED SHOOTS SHOPPE SHORED SHORES SHORTS SHORTY SHOULD SHOUTS SHOVED SHOVEL SHOVES SHOWED
SHOWER SHRANK SHREDS SHREWD SHREWS SHRIEK SHRIFT SHRIKE SHRILL SHRIMP SHRINE SHRINK SHRIVE SHROUD
SHRUBS SHRUGS SHRUNK SHTICK SHUCKS SHUNTS SHYEST SHYING SIBYLS SICCED SICKED SICKEN SICKER SICKIE
SICKLE SICKLY SICKOS SIDING SIDLED SIDLES SIEGES SIENNA SIERRA SIESTA SIEVED SIEVES SIFTED SIFTER
SIGHED SIGHTS SIGMAS SIGNAL SIGNED SIGNER SIGNET SIGNOR SILAGE SILENT SILICA SILKEN SILTED SILVER
SIMIAN SIMILE SIMMER SIMONY SIMPER SIMPLE SIMPLY SINEWS SINEWY SINFUL SINGED SINGER SINGES SINGLE
SINGLY SINKER SINNED SINNER SIPHON SIPPED SIPPER SIRENS SIRING SIRRAH SIRREE SISTER SITARS SITCOM
SITING SITTER SIXTHS SIZING SIZZLE SKATED SKATER SKATES SKEINS SKETCH SKEWED SKEWER SKIBOB SKIERS
SKIFFS SKIING SKILLS SKIMPS SKIMPY SKINNY SKIRTS SKIVED SKIVER SKIVES SKIVVY SKOALS SKULKS SKULLS
SKUNKS SKYCAP SKYING SLACKS SLAKED SLAKES SLALOM SLANGY SLANTS SLATED SLATES SLAVED SLAVER SLAVES
SLAYED SLAYER SLEAZE SLEAZY SLEDGE SLEEKS SLEEPS SLEEPY SLEETS SLEETY SLEEVE SLEIGH SLEUTH SLEWED
SLICED SLICER SLICES SLICKS SLIDER SLIDES SLIEST SLIGHT SLINGS SLINKS SLINKY SLIPPY SLIVER SLOGAN
SLOOPS SLOPED SLOPES SLOPPY SLOTHS SLOUCH SLOUGH SLOVEN SLOWED SLOWER SLOWLY SLUDGE SLUDGY SLUICE
SLUING SLUMMY SLUMPS SLURPS SLURRY SLUSHY SMACKS SMALLS SMARMY SMARTS SMARTY SMEARS SMEARY SMELLS
SMELLY SMELTS SMILAX SMILED SMILES SMILEY SMIRCH SMIRKS SMITES SMITHS SMITHY SMOCKS SMOGGY SMOKED
SMOKER SMOKES SMOKEY SMOOCH SMOOTH SMUDGE SMUDGY SMUGLY SMURFS SMUTTY SNACKS SNAFUS SNAILS SNAKED
SNAKES SNAPPY SNARED SNARES SNARFS SNARKS SNARKY SNARLS SNARLY SNATCH SNAZZY SNEAKS SNEAKY SNEERS
SNEEZE SNICKS SNIDER SNIFFS SNIFFY SNIPED SNIPER SNIPES SNIPPY SNITCH SNIVEL SNOBBY SNOODS SNOOPS
SNOOPY SNOOTS SNOOTY SNOOZE SNORED SNORER SNORES SNORTS SNOTTY SNOUTS SNOWED SNUFFS SNUGLY SOAKED
SOAPED SOARED SOBBED SOBERS SOCCER SOCIAL SOCKED SOCKET SODDED SODDEN SODIUM SODOMY SOEVER SOFTEN
SOFTER SOFTLY SOIGNE SOILED SOIREE SOLACE SOLDER SOLELY SOLEMN SOLIDI SOLIDS SOLING SOLOED SOLUTE
SOLVED SOLVER SOLVES SOMBER SOMBRE SONARS SONATA SONNET SOONER SOOTHE SOPPED SORBET SORDID SORELY
SOREST SORREL SORROW SORTED SORTER SORTIE SOUGHS SOUGHT SOUNDS SOUPED SOURCE SOURED SOURER SOURLY
SOUSED SOUSES SOVIET SOWERS SOWING SPACED SPACER SPACES SPACEY SPADED SPADES SPADIX SPANKS SPARED
SPARER SPARES SPARKS SPARKY SPARSE SPASMS SPATES SPATHE SPAVIN SPAWNS SPAYED SPEAKS SPEARS SPECIE
SPECIF SPECKS SPEECH SPEEDS SPEEDY SPELLS SPENDS SPERMS SPEWED SPEWER SPHERE SPHINX SPICED SPICES
SPIDER SPIELS SPIFFS SPIFFY SPIGOT SPIKED SPIKES SPILLS SPINAL SPINES SPINET SPIRAL SPIREA SPIRES
SPIRIT SPITED SPITES SPLASH SPLATS SPLAYS SPLEEN SPLICE SPLIFF SPLINE SPLINT SPLITS SPLOSH SPOILS
SPOKEN SPOKES SPONGE SPONGY SPOOFS SPOOKS SPOOKY SPOOLS SPOONS SPOORS SPORED SPORES SPORTS SPORTY
SPOTTY SPOUSE SPOUTS SPRAIN SPRANG SPRATS SPRAWL SPRAYS SPREAD SPREED SPREES SPRIER SPRIGS SPRING
SPRINT SPRITE SPRITZ SPROGS SPROUT SPRUCE SPRUNG SPRYLY SPUMED SPUMES SPUNKS SPUNKY SPURGE SPURNS
SPURTS SPUTUM SPYING SQUABS SQUADS SQUALL SQUARE SQUASH SQUATS SQUAWK SQUEAK SQUEAL SQUIBS SQUIDS
SQUINT SQUIRE SQUIRM SQUIRT SQUISH STABLE STABLY STACKS STAFFS STAGED STAGES STAINS STAIRS STAKED
STAKES STALED STALER STALES STALKS STALLS STAMEN STAMPS STANCE STANCH STANDS STANZA STAPLE STARCH
STARED STARER STARES STARRY STARTS STARVE STASIS STATED STATER STATES STATIC STATUE STATUS STAVED
STAVES STAYED STAYER STEADS STEADY STEAKS STEALS STEAMS STEAMY STEEDS STEELS STEELY STEEPS STEERS
STEINS STENCH STENOS STEPPE STEREO STERNS STEWED STICKS STICKY STIFFS STIFLE STIGMA STILES STILLS
STILTS STINGS STINGY STINKS STINKY STINTS STITCH STOATS STOCKS STOCKY STODGE STODGY STOGIE STOICS
STOKED STOKER STOKES STOLEN STOLES STOLID STOLON STOMPS STONED STONER STONES STOOGE STOOLS STOOPS
STORED STORES STOREY STORKS STORMS STORMY STOUPS STOUTS STOVES STOWED STRAFE STRAIN STRAIT STRAND
STRAPS STRATA STRATI STRAWS STRAYS STREAK STREAM STREET STRESS STREWN STREWS STRIAE STRICT STRIDE
STRIFE STRIKE STRING STRIPE STRIPS STRIPY STRIVE STROBE STRODE STROKE STROLL STRONG STROPS STROVE
STRUCK STRUMS STRUNG STRUTS STUBBY STUCCO STUDIO STUDLY STUFFS STUFFY STUMPS STUMPY STUNTS STUPID
STUPOR STURDY STYLED STYLES STYLUS STYMIE SUAVER SUBBED SUBDUE SUBLET SUBMIT SUBORN SUBSET SUBTLE
SUBTLY SUBURB SUBWAY SUCCOR SUCKED SUCKER SUCKLE SUDDEN SUFFER SUFFIX SUGARS SUGARY SUITED SUITES
SUITOR SULFUR SULKED SULLEN SULTAN SULTRY SUMMAT SUMMED SUMMER SUMMIT SUMMON SUNBED SUNDAE SUNDER
SUNDRY SUNHAT SUNKEN SUNLIT SUNNED SUNSET SUNTAN SUPERB SUPERS SUPINE SUPPED SUPPER SUPPLE SUPPLY
SURELY SUREST SURETY SURFED SURFER SURGED SURGES SURREY SURTAX SURVEY SUSSED SUSSES SUTLER SUTTEE
SUTURE SVELTE SWAINS SWAMIS SWAMPS SWAMPY SWANKS SWANKY SWARDS SWARMS SWATCH SWATHE SWATHS SWAYED
SWEARS SWEATS SWEATY SWEDES SWEEPS SWEETS SWELLS SWERVE SWIFTS SWILLS SWINES SWINGS SWIPED SWIPES
SWIRLS SWIRLY SWITCH SWIVEL SWOONS SWOOPS SWOOSH SWORDS SYLPHS SYLVAN SYMBOL SYNCED SYNODS SYNTAX
SYNTHS SYRUPS SYRUPY SYSOPS SYSTEM TABBED TABLAS TABLED TABLES TABLET TABOOS TABORS TACKED TACKER
TACKLE TACTIC TAGGED TAGGER TAIGAS TAILED TAILOR TAINTS TAKERS TAKING TALCUM TALENT TALKED TALKER
TALKIE TALLER TALLOW TALONS TAMALE TAMELY TAMERS TAMEST TAMING TAMPED TAMPER TAMPON TANDEM TANGLE
TANGOS TANKED TANKER TANNED TANNER TANNIN TANTRA TAPERS TAPING TAPIRS TAPPED TAPPER TAPPET TARGET
TARIFF TARING TARMAC TAROTS TARPON TARRED TARSAL TARSUS TARTAN TARTAR TARTED TARTER TARTLY TASERS
TASKED TASSEL TASTED TASTER TASTES TATAMI TATERS TATTED TATTER TATTIE TATTLE TATTOO TAUGHT TAUNTS
TAUTEN TAUTER TAUTLY TAVERN TAWDRY TAXERS TAXIED TAXING TAXMAN TAXMEN TEABAG TEACUP TEAMED TEAPOT
TEARED TEASED TEASEL TEASER TEASES TECHIE TECHNO TEDIUM TEEING TEEMED TEETER TEETHE TELLER TELNET
TEMPED TEMPER TEMPLE TEMPOS TEMPTS TENANT TENDED TENDER TENDON TENETS TENNER TENNIS TENONS TENORS
TENPIN TENSED TENSER TENSES TENSOR TENTED TENTHS TENURE TEPEES TERMED TERMLY TERROR TERSER TESTED
TESTER TESTES TESTIS TETCHY TETHER TETRAS TEXTED THANES THANKS THATCH THAWED THEFTS THEIRS THEISM
THEIST THEMED THEMES THENCE THEORY THERMS THESES THESIS THETAS THICKO THIEVE THIGHS THINGS THINGY
THINKS THINLY THIRDS THIRST THIRTY THOLES THONGS THORAX THORNS THORNY THOUGH THRALL THRASH THREAD
THREAT THREES THRESH THRICE THRIFT THRILL THRIVE THROAT THROBS THROES THRONE THRONG THROWN THROWS
THRUMS THRUSH THRUST THUMBS THUMPS THUNKS THWACK THWART THYMUS TIARAS TIBIAE TIBIAL TICKED TICKER
TICKET TICKLE TIDBIT TIDDLY TIDIED TIDIER TIDIES TIDILY TIDING TIEPIN TIERED TIFFED TIGERS TIGHTS
TILDES TILERS TILING TILLED TILLER TILTED TIMBER TIMBRE TIMELY TIMERS TIMING TINDER TINGED TINGES
TINGLE TINGLY TINIER TINKER TINKLE TINNED TINPOT TINSEL TINTED TIPPED TIPPER TIPPET TIPPEX TIPPLE
TIPTOE TIPTOP TIRADE TIRING TISSUE TITANS TITCHY TITHED TITHER TITHES TITIAN TITLED TITLES TITTER
TITTLE TOASTS TOASTY TOCSIN TODDLE TOECAP TOEING TOERAG TOFFEE TOGAED TOGGED TOGGLE TOILED TOILER
TOILET TOKENS TOKING TOLLED TOMATO TOMBED TOMBOY TOMCAT TOMTIT TONERS TONGED TONGUE TONICS TONIER
TONING TONNES TONSIL TOOLED TOOTED TOOTER TOOTHY TOOTLE TOPEES TOPICS TOPPED TOPPER TOPPLE TOQUES
TORPID TORPOR TORQUE TORRID TORSOS TORTES TOSSED TOSSER TOSSES TOSSUP TOTALS TOTEMS TOTING TOTTED
TOTTER TOUCAN TOUCHE TOUCHY TOUGHS TOUPEE TOURED TOUSLE TOUTED TOWARD TOWELS TOWERS TOWHEE TOWING
TOWNEE TOWNIE TOXINS TOYBOY TOYING TRACED TRACER TRACES TRACKS TRACTS TRADED TRADER TRADES TRAGIC
TRAILS TRAINS TRAITS TRAMPS TRANCE TRANSL TRASHY TRAUMA TRAVEL TRAWLS TREADS TREATS TREATY TREBLE
TREMOR TRENCH TRENDS TRENDY TRIADS TRIAGE TRIALS TRIBAL TRIBES TRICKS TRICKY TRIERS TRIFLE TRIKES
TRILBY TRILLS TRIMLY TRIPLE TRIPLY TRIPOD TRIPOS TRITER TRIVET TRIVIA TROIKA TROLLS TROMPS TROOPS
TROPES TROPHY TROPIC TROUGH TROUPE TROUTS TROVES TROWED TROWEL TRUANT TRUCES TRUCKS TRUDGE TRUEST
TRUING TRUISM TRUMPS TRUNKS TRUSTS TRUSTY TRUTHS TRYING TRYOUT TRYSTS TSETSE TUBERS TUBFUL TUBING
TUBULE TUCKED TUCKER TUFTED TUFTER TUGGED TULIPS TUMBLE TUMORS TUMOUR TUMULT TUNDRA TUNERS TUNEUP
TUNICS TUNING TUNNEL TUPLES TUQUES TURBAN TURBID TURBOS TURBOT TUREEN TURFED TURGID TURKEY TURNED
TURNER TURNIP TURRET TURTLE TUSHES TUSKED TUSSLE TUTORS TUTTED TUTTIS TUXEDO TWANGS TWANGY TWEAKS
TWEEDS TWEEDY TWEETS TWELVE TWENTY TWERKS TWERPS TWIGGY TWILIT TWINED TWINER TWINES TWINGE TWINKS
TWIRLS TWIRLY TWISTS TWISTY TWITCH TWOFER TYCOON TYPHUS TYPIFY TYPING TYPIST TYRANT UDDERS UGLIER
UKASES ULCERS ULSTER ULTIMO ULTRAS UMBELS UMBRAS UMIAKS UMLAUT UMPING UMPIRE UNABLE UNBARS UNBEND
UNBENT UNBIND UNBOLT UNBORN UNCAPS UNCIAL UNCLAD UNCLES UNCLOG UNCOIL UNCOOL UNCORK UNCURL UNDIES
UNDOES UNDONE UNDULY UNEASE UNEASY UNEVEN UNFAIR UNFITS UNFOLD UNFURL UNHAND UNHOLY UNHOOK UNHURT
UNIONS UNIQUE UNISEX UNISON UNITED UNITES UNJUST UNKIND UNLACE UNLESS UNLIKE UNLOAD UNLOCK UNMADE
UNMAKE UNMANS UNMASK UNPACK UNPAID UNPICK UNPINS UNPLUG UNREAD UNREAL UNREEL UNREST UNRIPE UNROLL
UNRULY UNSAFE UNSAID UNSAYS UNSEAL UNSEAT UNSEEN UNSENT UNSHOD UNSNAP UNSOLD UNSTOP UNSUNG UNSURE
UNTIDY UNTIED UNTIES UNTOLD UNTROD UNTRUE UNUSED UNVEIL UNWARY UNWELL UNWIND UNWISE UNWORN UNWRAP
UNYOKE UNZIPS UPBEAT UPDATE UPENDS UPHELD UPHILL UPHOLD UPKEEP UPLAND UPLIFT UPLOAD UPPERS UPPING
UPPISH UPPITY UPREAR UPROAR UPROOT UPSETS UPSHOT UPSIDE UPTAKE UPTICK UPTOWN UPTURN UPWARD UPWIND
URACIL URBANE URCHIN UREMIA UREMIC URETER URGENT URGING URINAL URSINE USABLE USAGES USEFUL USHERS
USURER USURPS UTERUS UTMOST UTOPIA UTTERS UVULAR UVULAS VACANT VACATE VACUUM VAGARY VAGINA VAGUER
VAINER VAINLY VALETS VALISE VALLEY VALOUR VALUED VALUER VALUES VALVED VALVES VAMPED VANDAL VANISH
VANITY VANNED VAPING VAPORS VAPORY VAPOUR VARIED VARIES VARLET VASSAL VASTER VASTLY VATTED VAULTS
VAUNTS VECTOR VEEJAY VEERED VEGANS VEGGED VEGGES VEGGIE VEILED VEINED VELARS VELLUM VELOUR VELVET
VENDED VENDOR VENEER VENIAL VENOUS VENTED VENUES VERBAL VERGED VERGER VERGES VERIER VERIFY VERILY
VERITY VERMIN VERNAL VERSED VERSES VERSOS VERSUS VERTEX VESPER VESSEL VESTAL VESTED VESTRY VETOED
VETOES VETTED VEXING VIABLE VIABLY VIANDS VICARS VICING VICTIM VICTOR VICUNA VIDEOS VIEWED VIEWER
VIGILS VIGOUR VIKING VILELY VILEST VILIFY VILLAS VILLUS VINOUS VINYLS VIOLAS VIOLET VIOLIN VIPERS
VIRAGO VIREOS VIRGIN VIRILE VIRTUE VISAED VISAGE VISCID VISCUS VISING VISION VISITS VISORS VISTAS
VISUAL VITALS VIVACE VIVIFY VIXENS VIZIER VOCALS VODKAS VOGUES VOICED VOICES VOIDED VOLLEY VOLUME
VOLUTE VOMITS VOODOO VORTEX VOTARY VOTERS VOTING VOTIVE VOWELS VOWING VOYAGE VOYEUR VULGAR VULVAE
WABBIT WACKER WACKOS WADDED WADDLE WADERS WADGES WADING WAFERS WAFFLE WAFTED WAGERS WAGGED WAGGLE
WAGING WAGONS WAILED WAILER WAISTS WAITED WAITER WAIVED WAIVER WAIVES WAKENS WAKING WALDOS WALING
WALKED WALKER WALLAH WALLED WALLET WALLOP WALLOW WALNUT WALRUS WAMPUM WANDER WANGLE WANING WANNER
WANTED WANTON WAPITI WARBLE WARDED WARDEN WARDER WARIER WARILY WARMED WARMER WARMLY WARMTH WARNED
WARPED WARRED WARREN WASABI WASHED WASHER WASHES WASTED WASTER WASTES WATERS WATERY WATTLE WAVERS
WAVIER WAVING WAXIER WAXING WAYLAY WAZOOS WEAKEN WEAKER WEAKLY WEALTH WEANED WEAPON WEARER WEASEL
WEAVED WEAVER WEAVES WEBBED WEBCAM WEBLOG WEDDED WEDDER WEDGED WEDGES WEDGIE WEEDED WEEDER WEEING
WEEKLY WEENED WEENIE WEENSY WEEPER WEEPIE WEEVIL WEIGHS WEIGHT WEIRDO WELDED WELDER WELKIN WELLED
WELLIE WELTED WELTER WENDED WETTER WHACKS WHALED WHALER WHALES WHAMMY WHEALS WHEELS WHEEZE WHEEZY
WHELKS WHELMS WHELPS WHENCE WHERES WHERRY WHIFFS WHILED WHILES WHILOM WHILST WHIMSY WHINED WHINER
WHINES WHINGE WHINNY WHIRLS WHISKS WHISKY WHITED WHITEN WHITER WHITES WHITEY WHOLES WHOLLY WHOOPS
WHOOSH WHORLS WICKED WICKER WICKET WIDELY WIDENS WIDEST WIDGET WIDOWS WIDTHS WIELDS WIENER WIENIE
WIFELY WIGEON WIGGED WIGGLE WIGGLY WIGHTS WIGLET WIGWAG WIGWAM WILDER WILDLY WILFUL WILIER WILING
WILLED WILLOW WILTED WIMPED WIMPLE WINCED WINCES WINDED WINDER WINDOW WINDUP WINERY WINGED WINGER
WINIER WINING WINKED WINKER WINKLE WINNER WINNOW WINTER WINTRY WIPERS WIPING WIREDS WIRIER WIRING
WISDOM WISELY WISEST WISHED WISHER WISHES WISING WITHAL WITHED WITHER WITHES WITHIN WITTED WITTER
WIVING WIZARD WOBBLE WOBBLY WODGES WOEFUL WOLFED WOLVES WOMBAT WOMBLE WONDER WONTED WOODED WOODEN
WOODSY WOOERS WOOFED WOOFER WOOING WOOLEN WOOLLY WORDED WORKED WORKER WORKUP WORLDS WORMED WORSEN
WORSTS WORTHY WOTCHA WOULDS WOUNDS WOWING WRACKS WRAITH WRASSE WREAKS WREATH WRECKS WRENCH WRESTS
WRETCH WRIGHT WRINGS WRISTS WRITER WRITES WRITHE WRONGS WRYEST WURSTS WUSSES YACHTS YAHOOS YAKKED
YAMMER YANKED YAPPED YARROW YAWING YAWNED YAWNER YEARLY YEARNS YEASTS YEASTY YELLED YELLOW YELPED
YEOMAN YEOMEN YESSED YIELDS YIPPED YIPPEE YOBBOS YODELS YOGURT YOKELS YOKING YOLKED YONDER YOUTHS
YOWLED YUCCAS YUKKED YUPPIE ZANIER ZANIES ZAPPED ZAPPER ZEALOT ZEBRAS ZENITH ZENNED ZEPHYR ZEROED
ZEROES ZEROTH ZIGZAG ZINGED ZINGER ZINNIA ZIPPED ZIPPER ZIRCON ZITHER ZLOTYS ZODIAC ZOMBIE ZONING
ZONKED ZOOMED ZOUNDS ZYDECO ZYGOTE

ABALONE ABANDON ABASHED ABASHES ABASING ABATING ABDOMEN ABDUCTS ABETTED ABETTOR ABIDING ABILITY
ABJURED ABJURER ABJURES ABLATED ABLATES ABOLISH ABORTED ABOUNDS ABRADED ABRADES ABREAST ABRIDGE
ABSCESS ABSCOND ABSEILS ABSENCE ABSENTS ABSOLVE ABSORBS ABSTAIN ABUSERS ABUSING ABUSIVE ABUTTED
ABYSMAL ABYSSAL ABYSSES ACACIAS ACADEME ACADEMY ACCEDED ACCEDES ACCENTS ACCEPTS ACCLAIM ACCORDS
ACCOSTS ACCOUNT ACCRUAL ACCRUED ACCRUES ACCUSED ACCUSER ACCUSES ACERBIC ACETATE ACETONE ACHENES
ACHIEST ACHIEVE ACIDIFY ACIDITY ACOLYTE ACONITE ACQUIRE ACQUITS ACREAGE ACRIDER ACRIDLY ACROBAT
ACRONYM ACRYLIC ACTIONS ACTIVES ACTRESS ACTUARY ACTUATE ACUTELY ACUTEST ADAGIOS ADAMANT ADAPTED
ADAPTER ADDABLE ADDENDA ADDENDS ADDICTS ADDLING ADDRESS ADDUCED ADDUCES ADENINE ADENOID ADEPTLY
ADHERED ADHERES ADIPOSE ADJOINS ADJOURN ADJUDGE ADJUNCT ADJURED ADJURES ADJUSTS ADMIRAL ADMIRED
ADMIRER ADMIRES ADMIXED ADMIXES ADOPTED ADOPTER ADORERS ADORING ADORNED ADRENAL ADSORBS ADULATE
ADVANCE ADVENTS ADVERBS ADVERSE ADVERTS ADVISED ADVISER ADVISES ADVISOR AERATED AERATES AERATOR
AERIALS AEROBIC AEROSOL AFFABLE AFFABLY AFFAIRS AFFECTS AFFIRMS AFFIXED AFFIXES AFFLICT AFFORDS
AFFRAYS AFFRONT AFGHANS AGAINST AGEISTS AGELESS AGENDAS AGILELY AGILITY AGITATE AGONIES AGONIZE
AGROUND AILERON AILMENT AIMLESS AIRBAGS AIRBASE AIRBEDS AIRCREW AIRDROP AIRFARE AIRFLOW AIRFOIL
AIRGUNS AIRHEAD AIRIEST AIRINGS AIRLESS AIRLIFT AIRLINE AIRLOCK AIRMAIL AIRPLAY AIRPORT AIRSHIP
AIRSHOW AIRSICK AIRTIME AIRWAYS AITCHES ALARMED ALBINOS ALBUMEN ALBUMIN ALCHEMY ALCOHOL ALCOVES
ALEMBIC ALERTED ALERTLY ALEWIFE ALFALFA ALGEBRA ALIASED ALIASES ALIBIED ALIENED ALIGHTS ALIGNED
ALIGNER ALIMENT ALIMONY ALIYAHS ALLAYED ALLEGED ALLEGES ALLEGRO ALLELES ALLERGY ALLOVER ALLOWED
ALLOYED ALLUDED ALLUDES ALLURED ALLURES ALLYING ALMANAC ALMONDS ALMONER ALOOFLY ALPACAS ALPINES
ALREADY ALRIGHT ALTERED ALUMINA ALUMNAE ALUMNUS AMALGAM AMASSED AMASSES AMATEUR AMATORY AMAZING
AMAZONS AMBIENT AMBLERS AMBLING AMENDED AMENITY AMERCED AMERCES AMIABLE AMIABLY AMMETER AMMONIA
AMNESIA AMNESIC AMNESTY AMNIONS AMOEBAE AMOEBAS AMOEBIC AMOROUS AMOUNTS AMPERES AMPHORA AMPLEST
AMPLIFY AMPULES AMPUTEE AMULETS AMUSING AMYLASE ANAGRAM ANALOGS ANALOGY ANALYST ANALYZE ANAPEST
ANARCHY ANATOMY ANCHORS ANCHOVY ANCIENT ANDANTE ANDIRON ANDROID ANEMONE ANGELIC ANGERED ANGLERS
ANGLING ANGORAS ANGRIER ANGRILY ANGUISH ANGULAR ANILINE ANIMALS ANIMATE ANIMISM ANIMIST ANIONIC
ANISEED ANKLETS ANNEALS ANNELID ANNEXED ANNEXES ANNOYED ANNUALS ANNUITY ANNULAR ANODIZE ANODYNE
ANOINTS ANOMALY ANORAKS ANOTHER ANSWERS ANTACID ANTEING ANTENNA ANTHEMS ANTHERS ANTHILL ANTHRAX
ANTIGEN ANTIQUE ANTIWAR ANTLERS ANTONYM ANTSIER ANXIETY ANXIOUS ANYBODY ANYMORE ANYTIME ANYWAYS
ANYWISE APATITE APELIKE APHASIA APHASIC APHELIA APISHLY APLENTY APOGEES APOLOGY APOSTLE APPALLS
APPAREL APPEALS APPEARS APPEASE APPENDS APPLAUD APPLETS APPLIED APPLIER APPLIES APPOINT APPOSED
APPOSES APPRISE APPROVE APRICOT APROPOS APTNESS AQUATIC AQUAVIT AQUEOUS AQUIFER ARBITER ARBOURS
ARBUTUS ARCADES ARCHAIC ARCHERS ARCHERY ARCHEST ARCHING ARCHIVE ARCHWAY ARCTICS ARDOURS ARDUOUS
ARGUERS ARGUING ARGYLES ARIDITY ARISING ARMADAS ARMBAND ARMFULS ARMHOLE ARMLETS ARMLOAD ARMORED
ARMORER ARMOURS ARMOURY ARMPITS ARMREST AROUSAL AROUSED AROUSES ARRAIGN ARRANGE ARRASES ARRAYED
ARREARS ARRESTS ARRIVAL ARRIVED ARRIVES ARROYOS ARSENAL ARSENIC ARTICLE ARTIEST ARTISAN ARTISTE
ARTISTS ARTLESS ARTSIER ARTWORK ARUGULA ASCENDS ASCENTS ASCETIC ASCRIBE ASEPTIC ASEXUAL ASHAMED
ASHCANS ASHIEST ASHLARS ASHRAMS ASHTRAY ASININE ASKANCE ASOCIAL ASPECTS ASPHALT ASPIRED ASPIRES
ASPIRIN ASSAILS ASSAULT ASSAYED ASSAYER ASSENTS ASSERTS ASSIGNS ASSISTS ASSIZES ASSORTS ASSUAGE
ASSUMED ASSUMES ASSURED ASSURES ASTOUND ASTRIDE ASTUTER ASUNDER ASYLUMS ATAVISM ATAVIST ATAXICS
ATELIER ATHEISM ATHEIST ATHIRST ATHLETE ATHWART ATISHOO ATLASES ATOMIZE ATONING ATROPHY ATTACHE
ATTACKS ATTAINS ATTEMPT ATTENDS ATTESTS ATTIRED ATTIRES ATTRACT ATTUNED ATTUNES AUCTION AUDIBLE
AUDIBLY AUDITED AUDITOR AUGMENT AUGURED AUNTIES AURALLY AUREOLE AURICLE AURORAS AUSPICE AUSTERE
AUSTRAL AUTHORS AUTOPSY AUTUMNS AVAILED AVARICE AVATARS AVENGED AVENGER AVENGES AVENUES AVERAGE
AVERRED AVERTED AVIATOR AVIDITY AVIONIC AVOCADO AVOIDED AVOWALS AVOWING AWAITED AWAKENS AWAKING
AWARDED AWARDEE AWESOME AWFULLY AWKWARD AWNINGS AXIALLY AXOLOTL AZALEAS AZIMUTH BABBLED BABBLER
BABBLES BABIEST BABOONS BABYING BABYISH BABYSAT BABYSIT BACILLI BACKBIT BACKERS BACKHOE BACKING
BACKLOG BACKUPS BADDEST BADDIES BADGERS BADNESS BAFFLED BAFFLER BAFFLES BAGFULS BAGGAGE BAGGIER
BAGGIES BAGGILY BAGGING BAGPIPE BAILEYS BAILIFF BAILING BAILOUT BAITING BAKLAVA BALANCE BALBOAS
BALCONY BALDEST BALDIES BALDING BALDRIC BALEFUL BALKIER BALKING BALLADS BALLAST BALLETS BALLING
BALLOON BALLOTS BALLSED BALLSES BALMIER BALONEY BALSAMS BAMBOOS BANALLY BANANAS BANDAGE BANDBOX
BANDEAU BANDIED BANDIER BANDIES BANDING BANDITS BANEFUL BANGING BANGLES BANKERS BANKING BANNERS
BANNING BANNOCK BANQUET BANSHEE BANTAMS BANTERS BANYANS BANZAIS BAOBABS BAPTISM BAPTIST BAPTIZE
BARBELL BARBELS BARBERS BARBIES BARBING BARFING BARGAIN BARGING BARHOPS BARISTA BARKEEP BARKERS
BARKING BARMAID BARMIER BARNEYS BARONET BAROQUE BARQUES BARRACK BARRAGE BARRELS BARRENS BARRIER
BARRING BARRIOS BARROOM BARROWS BARTERS BARYONS BASALLY BASEMAN BASEMEN BASHFUL BASHING BASKETS
BASKING BASQUES BASSETS BASSIST BASSOON BASTARD BASTERS BASTING BASTION BATCHED BATCHES BATHERS
BATHING BATHMAT BATHTUB BATISTE BATSMAN BATSMEN BATTENS BATTERS BATTERY BATTIER BATTING BATTLED
BATTLER BATTLES BAUBLES BAUXITE BAWDIER BAWDILY BAWLING BAYONET BAZAARS BAZOOKA BEACHED BEACHES
BEACONS BEADIER BEADING BEADLES BEAGLES BEAKERS BEAMING BEANBAG BEANIES BEANING BEARDED BEARERS
BEARING BEARISH BEASTLY BEATERS BEATIFY BEATING BEATNIK BEAVERS BECALMS BECAUSE BECKONS BECLOUD
BECOMES BEDAUBS BEDBUGS BEDDING BEDECKS BEDEVIL BEDHEAD BEDIZEN BEDLAMS BEDPANS BEDPOST BEDROCK
BEDROLL BEDROOM BEDSIDE BEDSITS BEDSORE BEDTIME BEECHES BEEFIER BEEFING BEEHIVE BEELINE BEEPERS
BEEPING BEERIER BEESWAX BEETLED BEETLES BEFALLS BEFOULS BEGGARS BEGGARY BEGGING BEGONIA BEGRIME
BEGUILE BEGUINE BEHAVED BEHAVES BEHEADS BEHESTS BEHINDS BEHOLDS BEHOOVE BEJEWEL BELABOR BELATED
BELAYED BELCHED BELCHES BELIEFS BELIEVE BELLBOY BELLHOP BELLIED BELLIES BELLING BELLMAN BELLMEN
BELLOWS BELONGS BELOVED BELTING BELTWAY BELUGAS BELYING BEMIRED BEMIRES BEMOANS BEMUSED BEMUSES
BENCHED BENCHES BENDERS BENDIER BENDING BENEATH BENEFIT BENUMBS BENZENE BENZINE BEQUEST BERATED
BERATES BEREAVE BERRIED BERRIES BERSERK BERTHED BESEECH BESEEMS BESIDES BESIEGE BESMEAR BESPEAK
BESPOKE BESTIAL BESTING BESTIRS BESTOWS BESTREW BETAKEN BETAKES BETHINK BETIDED BETIDES BETIMES
BETOKEN BETRAYS BETROTH BETTERS BETTING BETTORS BETWEEN BETWIXT BEVELED BEVVIES BEWAILS BEWARED
BEWARES BEWITCH BIASING BICARBS BICKERS BICYCLE BIDDERS BIDDIES BIDDING BIFFING BIFOCAL BIGGEST
BIGGIES BIGGISH BIGHEAD BIGHORN BIGNESS BIGOTED BIGOTRY BIGWIGS BIKINIS BILIOUS BILKERS BILKING
BILLETS BILLIES BILLING BILLION BILLOWS BILLOWY BINDERS BINDERY BINDING BINNING BIOLOGY BIOMASS
BIONICS BIOPICS BIPEDAL BIPLANE BIPOLAR BIRCHED BIRCHES BIRDERS BIRDIED BIRDIES BIRDING BIRETTA
BIRTHED BIRTHER BISCUIT BISECTS BISHOPS BISMUTH BISTROS BITCHED BITCHES BITCOIN BITMAPS BITTERN
BITTERS BITTIER BITUMEN BIVALVE BIVOUAC BIZARRE BLABBED BLABBER BLACKED BLACKEN BLACKER BLACKLY
BLADDER BLAGGED BLAMING BLANDER BLANDLY BLANKED BLANKER BLANKET BLANKLY BLARING BLARNEY BLASTED
BLASTER BLATANT BLATHER BLAZERS BLAZING BLAZONS BLEAKER BLEAKLY BLEATED BLEEDER BLEEPED BLEEPER
BLEMISH BLENDED BLENDER BLESSED BLESSES BLIGHTS BLINDED BLINDER BLINDLY BLINKED BLINKER BLINTZE
BLISTER BLITHER BLITZED BLITZES BLIVETS BLOATED BLOATER BLOBBED BLOCKED BLOCKER BLOGGED BLOGGER
BLOKISH BLONDER BLONDES BLOODED BLOOMED BLOOMER BLOOPED BLOOPER BLOSSOM BLOTCHY BLOTTED BLOTTER
BLOUSED BLOUSES BLOWERS BLOWFLY BLOWGUN BLOWIER BLOWING BLOWOUT BLOWUPS BLUBBER BLUEISH BLUFFED
BLUFFER BLUFFLY BLUNDER BLUNTED BLUNTER BLUNTLY BLURRED BLURTED BLUSHED BLUSHER BLUSHES BLUSTER
BOARDED BOARDER BOASTED BOASTER BOATERS BOATING BOATMAN BOATMEN BOBBIES BOBBING BOBBINS BOBBLED
BOBBLES BOBCATS BOBSLED BOBTAIL BODEGAS BODGING BODICES BODKINS BOFFINS BOGEYED BOGGIER BOGGING
BOGGLED BOGGLES BOGYMAN BOGYMEN BOILERS BOILING BOINKED BOLDEST BOLEROS BOLIVAR BOLLARD BOLOGNA
BOLSHIE BOLSTER BOLTING BOLUSES BOMBARD BOMBAST BOMBERS BOMBING BONANZA BONBONS BONDAGE BONDING
BONDMAN BONDMEN BONFIRE BONGING BONIEST BONITOS BONKERS BONKING BONNETS BONNIER BONOBOS BONUSES
BOOBIES BOOBING BOODLES BOOGERS BOOGIED BOOGIES BOOHOOS BOOKEND BOOKIES BOOKING BOOKISH BOOKLET
BOOMBOX BOOMERS BOOMING BOONIES BOORISH BOOSTED BOOSTER BOOTEES BOOTIES BOOTING BOOTLEG BOOZERS
BOOZIER BOOZING BOPPING BORDERS BOREDOM BOROUGH BORROWS BORSCHT BORSTAL BORZOIS BOSSIER BOSSILY
BOSSING BOSSISM BOTANIC BOTCHED BOTCHER BOTCHES BOTHERS BOTTLED BOTTLER BOTTLES BOTTOMS BOUDOIR
BOULDER BOUNCED BOUNCER BOUNCES BOUNDED BOUNDEN BOUNDER BOUQUET BOURBON BOVINES BOWLEGS BOWLERS
BOWLFUL BOWLINE BOWLING BOWWOWS BOXCARS BOXIEST BOXLIKE BOXROOM BOXWOOD BOYCOTT BOYHOOD BRACERO
BRACERS BRACING BRACKEN BRACKET BRADAWL BRAGGED BRAGGER BRAIDED BRAILLE BRAINED BRAISED BRAISES
BRAKING BRAMBLE BRAMBLY BRANDED BRANDER BRASHER BRASHLY BRASSES BRAVADO BRAVELY BRAVERY BRAVEST
BRAVING BRAVURA BRAWLED BRAWLER BRAYING BRAZENS BRAZERS BRAZIER BRAZING BREADED BREADTH BREAKER
BREAKUP BREASTS BREATHE BREATHS BREATHY BREEDER BREEZED BREEZES BREVETS BREVITY BREWERS BREWERY
BREWING BREWPUB BRIBERS BRIBERY BRIBING BRICKED BRICKIE BRIDALS BRIDGED BRIDGES BRIDLED BRIDLES
BRIEFED BRIEFER BRIEFLY BRIGADE BRIGAND BRIGHTS BRIMFUL BRIMMED BRINDLE BRINGER BRINIER BRIOCHE
BRISKED BRISKER BRISKET BRISKLY BRISTLE BRISTLY BRITTLE BROADEN BROADER BROADLY BROCADE BROGANS
BROGUES BROILED BROILER BROKERS BROMIDE BROMINE BRONCHI BRONCOS BRONZED BRONZES BROODED BROODER
BROOKED BROTHEL BROTHER BROUGHT BROWNED BROWNER BROWNIE BROWSED BROWSER BROWSES BRUISED BRUISER
BRUISES BRUITED BRUNETS BRUSHED BRUSHES BRUSQUE BRUTISH BUBBLED BUBBLES BUCKETS BUCKEYE BUCKING
BUCKLED BUCKLER BUCKLES BUCKRAM BUCKSAW BUCOLIC BUDDIES BUDDING BUDGETS BUDGIES BUDGING BUFFALO
BUFFERS BUFFETS BUFFING BUFFOON BUGABOO BUGBEAR BUGGERS BUGGERY BUGGIER BUGGIES BUGGING BUGLERS
BUGLING BUILDER BUILDUP BUILTIN BULBOUS BULGIER BULGING BULIMIA BULIMIC BULKIER BULKING BULLDOG
BULLETS BULLIED BULLIES BULLING BULLION BULLISH BULLOCK BULLPEN BULRUSH BULWARK BUMBAGS BUMBLED
BUMBLER BUMBLES BUMMERS BUMMEST BUMMING BUMPERS BUMPIER BUMPING BUMPKIN BUNCHED BUNCHES BUNCOED
BUNDLED BUNDLES BUNGEES BUNGING BUNGLED BUNGLER BUNGLES BUNIONS BUNKERS BUNKING BUNNIES BUNTING
BUOYANT BUOYING BURBLED BURBLES BURDENS BURDOCK BUREAUS BURGEON BURGERS BURGHER BURGLAR BURGLED
BURGLES BURIALS BURLIER BURNERS BURNING BURNISH BURNOUT BURPING BURRING BURRITO BURROWS BURSARS
BURSARY BURYING BUSBIES BUSBOYS BUSGIRL BUSHELS BUSHIER BUSHING BUSHMAN BUSHMEN BUSIEST BUSKERS
BUSKING BUSKINS BUSLOAD BUSTERS BUSTIER BUSTING BUSTLED BUSTLES BUSYING BUTCHER BUTCHES BUTLERS
BUTTERS BUTTERY BUTTIES BUTTING BUTTOCK BUTTONS BUYBACK BUYOUTS BUZZARD BUZZERS BUZZING BYGONES
BYLINES BYPATHS BYROADS BYWORDS CABANAS CABARET CABBAGE CABBIES CABBING CABINET CABLING CABOOSE
CACHETS CACHING CACKLED CACKLER CACKLES CADAVER CADDIED CADDIES CADDISH CADENCE CADENZA CADGERS
CADGING CADMIUM CADUCEI CAESURA CAFTANS CAGIEST CAGOULE CAHOOTS CAIMANS CAISSON CAITIFF CAJOLED
CAJOLER CAJOLES CALCIFY CALCINE CALCITE CALCIUM CALCULI CALDERA CALIBER CALIBRE CALIPER CALIPHS
CALKING CALLERS CALLING CALLOUS CALMEST CALMING CALORIC CALORIE CALUMET CALUMNY CALVING CALYPSO
CALYXES CAMBERS CAMBIAL CAMBIUM CAMBRIC CAMERAS CAMPERS CAMPHOR CAMPIER CAMPING CANAPES CANARDS
CANASTA CANCANS CANCELS CANCERS CANDIDA CANDIED CANDIES CANDLED CANDLER CANDLES CANDOUR CANINES
CANKERS CANNERY CANNIER CANNILY CANNING CANNONS CANTATA CANTEEN CANTERS CANTING CANTONS CANTORS
CANVASS CANYONS CAPABLE CAPABLY CAPERED CAPITAL CAPITOL CAPLETS CAPPING CAPRICE CAPSIZE CAPSTAN
CAPSULE CAPTAIN CAPTION CAPTIVE CAPTORS CAPTURE CARAFES CARAMEL CARAVAN CARAVEL CARAWAY CARBIDE
CARBINE CARBONS CARBOYS CARCASS CARDERS CARDIAC CARDIES CARDING CAREENS CAREERS CAREFUL CARFARE
CARGOES CARHOPS CARIBOU CARIOUS CARJACK CARLOAD CARMINE CARNAGE CARNIES CAROLED CAROLER CAROMED
CAROTID CAROUSE CARPALS CARPELS CARPERS CARPETS CARPING CARPOOL CARPORT CARRELS CARRIED CARRIER
CARRIES CARRION CARROTS CARROTY CARSICK CARTAGE CARTELS CARTERS CARTING CARTONS CARTOON CARVERS
CARVERY CARVING CASABAS CASCADE CASCARA CASHEWS CASHIER CASHING CASINGS CASINOS CASKETS CASSAVA
CASSIAS CASSOCK CASTERS CASTING CASTLED CASTLES CASTOFF CASTORS CASUALS CASUIST CATALOG CATALPA
CATARRH CATBIRD CATBOAT CATCALL CATCHER CATCHES CATERED CATERER CATFISH CATHODE CATIONS CATKINS
CATLIKE CATNAPS CATSUIT CATTAIL CATTERY CATTIER CATTILY CATTING CATWALK CAULKED CAULKER CAUSERS
CAUSING CAUSTIC CAUTION CAVALRY CAVEATS CAVEMAN CAVEMEN CAVERNS CAVILED CAVILER CAVORTS CAYENNE
CAYUSES CEASING CEDILLA CEILIDH CEILING CELESTA CELLARS CELLIST CEMENTS CENSERS CENSORS CENSURE
CENTAUR CENTAVO CENTERS CENTIME CENTRAL CENTRED CENTRES CENTURY CERAMIC CEREALS CEREBRA CERTAIN
CERTIFY CESSION CESSPIT CHAFFED CHAFING CHAGRIN CHAINED CHAIRED CHAISES CHALETS CHALICE CHALKED
CHALLIS CHAMBER CHAMOIS CHAMPED CHANCED CHANCEL CHANCES CHANCRE CHANGED CHANGER CHANGES CHANNEL
CHANSON CHANTED CHANTER CHANTEY CHAOTIC CHAPATI CHAPEAU CHAPELS CHAPLET CHAPPED CHAPTER CHARADE
CHARGED CHARGER CHARGES CHARIER CHARILY CHARIOT CHARITY CHARLIE CHARMED CHARMER CHARRED CHARTED
CHARTER CHASERS CHASING CHASSIS CHASTEN CHASTER CHATEAU CHATTED CHATTEL CHATTER CHEAPEN CHEAPER
CHEAPLY CHEATED CHEATER CHECKED CHECKER CHECKUP CHEDDAR CHEEKED CHEEPED CHEERED CHEERER CHEERIO
CHEESED CHEESES CHEETAH CHEMISE CHEMIST CHEQUES CHERISH CHEROOT CHERUBS CHERVIL CHESTED CHEVIOT
CHEVRON CHEWERS CHEWIER CHEWING CHICANE CHICEST CHICHIS CHICKEN CHICORY CHIDING CHIEFER CHIEFLY
CHIFFON CHIGGER CHIGNON CHILIES CHILLED CHILLER CHIMERA CHIMERS CHIMING CHIMNEY CHINKED CHINNED
CHINTZY CHINWAG CHIPPED CHIPPER CHIPPIE CHIRPED CHIRRUP CHISELS CHIVIED CHIVIES CHLORAL CHOCKED
CHOICER CHOICES CHOKERS CHOKING CHOLERA CHOMPED CHOMPER CHOOSER CHOOSES CHOPPED CHOPPER CHORALE
CHORALS CHORDAL CHOROID CHORTLE CHOWDER CHOWING CHROMED CHROMES CHRONIC CHUCKED CHUCKLE CHUFFED
CHUGGED CHUKKAS CHUMMED CHUNDER CHUNKED CHUNTER CHURNED CHURNER CHUTNEY CICADAS CINCHED CINCHES
CINDERS CINEMAS CIPHERS CIRCLED CIRCLES CIRCLET CIRCUIT CIRQUES CISTERN CITADEL CITIZEN CITRONS
CIVILLY CIVVIES CLACKED CLAIMED CLAIMER CLAMBER CLAMMED CLAMORS CLAMOUR CLAMPED CLANGED CLANGER
CLANGOR CLANKED CLAPPED CLAPPER CLAQUES CLARETS CLARIFY CLARION CLARITY CLASHED CLASHES CLASPED
CLASSED CLASSES CLASSIC CLATTER CLAUSAL CLAUSES CLAVIER CLAWING CLAYIER CLEANED CLEANER CLEANLY
CLEANSE CLEANUP CLEARED CLEARER CLEARLY CLEAVED CLEAVER CLEAVES CLEMENT CLERICS CLERKED CLEWING
CLICHED CLICHES CLICKED CLICKER CLIENTS CLIMATE CLIMBED CLIMBER CLINGER CLINICS CLINKED CLINKER
CLIPPED CLIPPER CLIQUES CLIQUEY CLOACAE CLOAKED CLOBBER CLOCHES CLOCKED CLOGGED CLOMPED CLONING
CLONKED CLOPPED CLOSELY CLOSEST CLOSETS CLOSEUP CLOSING CLOSURE CLOTHED CLOTHES CLOTTED CLOTURE
CLOUDED CLOUTED CLOVERS CLOWNED CLOYING CLUBBED CLUBBER CLUCKED CLUMPED CLUNKED CLUNKER CLUSTER
CLUTTER COACHED COACHES COALING COARSEN COARSER COASTAL COASTED COASTER COATING COAXERS COAXIAL
COAXING COBBERS COBBLED COBBLER COBBLES COBNUTS COBWEBS COCAINE COCHLEA COCKADE COCKIER COCKILY
COCKING COCKLES COCKNEY COCKPIT COCONUT COCOONS CODDING CODDLED CODDLES CODEINE CODFISH CODGERS
CODICES CODICIL COEQUAL COERCED COERCER COERCES COEVALS COEXIST COFFEES COFFERS COFFINS COGENCY
COGNACS COGNATE COHABIT COHEIRS COHERED COHERES COHORTS COIFFED COILING COINAGE COINERS COINING
COLDEST COLICKY COLITIS COLLAGE COLLARD COLLARS COLLATE COLLECT COLLEEN COLLEGE COLLIDE COLLIER
COLLIES COLLOID COLLUDE COLOGNE COLONEL COLONES COLORED COLOSSI COLOURS COLTISH COLUMNS COMAKER
COMBATS COMBERS COMBINE COMBING COMEDIC COMFIER COMFITS COMFORT COMICAL COMINGS COMMAND COMMEND
COMMENT COMMIES COMMITS COMMODE COMMONS COMMUNE COMMUTE COMPACT COMPANY COMPARE COMPASS COMPEER
COMPELS COMPERE COMPETE COMPILE COMPING COMPLEX COMPORT COMPOSE COMPOST COMPOTE COMPUTE COMRADE
CONCAVE CONCEAL CONCEDE CONCEIT CONCEPT CONCERN CONCERT CONCHIE CONCISE CONCOCT CONCORD CONCURS
CONCUSS CONDEMN CONDIGN CONDOLE CONDOMS CONDONE CONDORS CONDUCE CONDUCT CONDUIT CONFABS CONFERS
CONFESS CONFIDE CONFINE CONFIRM CONFORM CONFUSE CONFUTE CONGAED CONGEAL CONGERS CONGEST CONICAL
CONIFER CONJOIN CONJURE CONKERS CONKING CONNECT CONNING CONNIVE CONNOTE CONQUER CONSENT CONSIGN
CONSING CONSIST CONSOLE CONSORT CONSULS CONSULT CONSUME CONTACT CONTAIN CONTEMN CONTEND CONTENT
CONTEST CONTEXT CONTORT CONTOUR CONTROL CONTUSE CONVENE CONVENT CONVERT CONVEYS CONVICT CONVOKE
CONVOYS COOKERS COOKERY COOKIES COOKING COOKOUT COOLANT COOLERS COOLEST COOLING COOPERS COOPING
COOTIES COPIERS COPILOT COPINGS COPIOUS COPPERS COPPERY COPPING COPTERS COPULAS COPYCAT COPYING
COPYIST CORACLE CORBELS CORDAGE CORDIAL CORDING CORDITE CORDONS CORKAGE CORKERS CORKING CORNCOB
CORNEAL CORNEAS CORNERS CORNETS CORNICE CORNIER CORNILY CORNING CORNROW COROLLA CORONAL CORONAS
CORONER CORONET CORPORA CORPSES CORRALS CORRECT CORRIES CORRODE CORRUPT CORSAGE CORSAIR CORSETS
CORTEGE COSHING COSIGNS COSINES COSPLAY COSSETS COSTARS COSTING COSTUME COTERIE COTTAGE COTTARS
COTTERS COTTONS COTTONY COUCHED COUCHES COUGARS COUGHED COULEES COULOMB COUNCIL COUNSEL COUNTED
COUNTER COUNTRY COUPLED COUPLES COUPLET COUPONS COURAGE COURIER COURSED COURSER COURSES COURTED
COURTLY COUSINS COUTURE COVERED COVERTS COVETED COWARDS COWBELL COWBIRD COWBOYS COWERED COWGIRL
COWHAND COWHERD COWHIDE COWLICK COWLING COWPATS COWPOKE COWRIES COWSHED COWSLIP COXCOMB COYNESS
COYOTES COZENED COZIEST CRABBED CRABBER CRACKED CRACKER CRACKLE CRACKLY CRACKUP CRADLED CRADLES
CRAFTED CRAMMED CRAMMER CRAMPED CRAMPON CRANIAL CRANING CRANIUM CRANKED CRAPPED CRAPPER CRAPPIE
CRASHED CRASHES CRASSER CRASSLY CRATERS CRATING CRAVATS CRAVENS CRAVING CRAWDAD CRAWLED CRAWLER
CRAYOLA CRAYONS CRAZIER CRAZIES CRAZILY CRAZING CREAKED CREAMED CREAMER CREASED CREASES CREATED
CREATES CREATOR CRECHES CREDITS CREEPER CREMATE CREOLES CRESTED CRETINS CREVICE CREWING CREWMAN
CREWMEN CRIBBED CRIBBER CRICKED CRICKET CRIMPED CRIMSON CRINGED CRINGES CRINKLE CRINKLY CRIPPLE
CRISPED CRISPER CRISPLY CRITICS CRITTER CROAKED CROCHET CROCKED CROFTER CRONIES CROOKED CROONED
CROONER CROPPED CROPPER CROQUET CROSIER CROSSED CROSSER CROSSES CROSSLY CROUTON CROWBAR CROWDED
CROWING CROWNED CRUCIAL CRUCIFY CRUDELY CRUDEST CRUDITY CRUELER CRUELLY CRUELTY CRUFTED CRUISED
CRUISER CRUISES CRULLER CRUMBED CRUMBLE CRUMBLY CRUMPET CRUMPLE CRUNCHY CRUPPER CRUSADE CRUSHED
CRUSHER CRUSHES CRUSTAL CRUSTED CRYBABY CRYINGS CRYPTIC CRYSTAL CUBICAL CUBICLE CUBISTS CUBOIDS
CUCKOLD CUCKOOS CUDDLED CUDDLES CUDGELS CUFFING CUISINE CULLING CULOTTE CULPRIT CULTISM CULTIST
CULTURE CULVERT CUMBERS CUMMING CUMULUS CUNNING CUPCAKE CUPFULS CUPOLAS CUPPING CURABLE CURACAO
CURATED CURATES CURATOR CURBING CURDLED CURDLES CURFEWS CURIOUS CURLERS CURLEWS CURLIER CURLING
CURRANT CURRENT CURRIED CURRIES CURSING CURSIVE CURSORS CURSORY CURTAIL CURTAIN CURTEST CURVIER
CURVING CUSHIER CUSHION CUSPIDS CUSSING CUSTARD CUSTODY CUSTOMS CUTAWAY CUTBACK CUTICLE CUTLASS
CUTLERS CUTLERY CUTLETS CUTOFFS CUTOUTS CUTTERS CUTTING CUTWORM CYANIDE CYBORGS CYCLING CYCLIST
CYCLONE CYCLOPS CYGNETS CYMBALS CYNICAL CYPRESS CZARINA CZARISM CZARIST DABBERS DABBING DABBLED
DABBLER DABBLES DACTYLS DADAISM DADAIST DADDIES DAEMONS DAFFIER DAFTEST DAGGERS DAHLIAS DAILIES
DAIRIES DAISIES DALLIED DALLIER DALLIES DAMAGED DAMAGES DAMASKS DAMMING DAMNING DAMPENS DAMPERS
DAMPEST DAMPING DAMSELS DAMSONS DANCERS DANCING DANDIER DANDIES DANDIFY DANDLED DANDLES DANGERS
DANGING DANGLED DANGLER DANGLES DANKEST DAPPLED DAPPLES DARESAY DARKENS DARKEST DARLING DARNERS
DARNING DARTERS DARTING DASHERS DASHIKI DASHING DASTARD DATIVES DAUBERS DAUBING DAUNTED DAUPHIN
DAWDLED DAWDLER DAWDLES DAWNING DAYBEDS DAYCARE DAYLONG DAYTIME DAZEDLY DAZZLED DAZZLER DAZZLES
DEACONS DEADENS DEADEST DEADPAN DEAFENS DEAFEST DEALERS DEALING DEANERY DEAREST DEARIES DEARTHS
DEATHLY DEBACLE DEBARKS DEBASED DEBASES DEBATED DEBATER DEBATES DEBAUCH DEBITED DEBOUCH DEBRIEF
DEBTORS DEBUNKS DEBUTED DECADES DECAFFS DECAGON DECAMPS DECANTS DECAYED DECEASE DECEITS DECEIVE
DECENCY DECIBEL DECIDED DECIDER DECIDES DECIMAL DECKING DECKLES DECLAIM DECLARE DECLAWS DECLINE
DECODED DECODER DECODES DECORUM DECOYED DECREED DECREES DECRIED DECRIES DEDUCED DEDUCES DEDUCTS
DEEDING DEEJAYS DEEMING DEEPENS DEEPEST DEFACED DEFACER DEFACES DEFAMED DEFAMER DEFAMES DEFAULT
DEFEATS DEFECTS DEFENCE DEFENDS DEFENSE DEFFEST DEFIANT DEFICIT DEFILED DEFILER DEFILES DEFINED
DEFINER DEFINES DEFLATE DEFLECT DEFORMS DEFRAUD DEFRAYS DEFROCK DEFROST DEFTEST DEFUNCT DEFUSED
DEFUSES DEFYING DEGASES DEGRADE DEGREES DEICERS DEICING DEIFIED DEIFIES DEIGNED DEISTIC DEITIES
DEJECTS DELAYED DELAYER DELETED DELETES DELIGHT DELIMIT DELIVER DELOUSE DELUDED DELUDES DELUGED
DELUGES DELVERS DELVING DEMANDS DEMEANS DEMERIT DEMESNE DEMIGOD DEMISED DEMISES DEMISTS DEMOING
DEMONIC DEMOTED DEMOTES DEMOTIC DEMOUNT DEMURER DENIALS DENIERS DENIZEN DENOTED DENOTES DENSELY
DENSEST DENSITY DENTINE DENTING DENTIST DENTURE DENUDED DENUDES DENYING DEPARTS DEPENDS DEPICTS
DEPLANE DEPLETE DEPLORE DEPLOYS DEPORTS DEPOSED DEPOSES DEPOSIT DEPRAVE DEPRESS DEPRIVE DEPUTED
DEPUTES DERAILS DERANGE DERBIES DERIDED DERIDES DERIVED DERIVES DERRICK DERVISH DESALTS DESCALE
DESCANT DESCEND DESCENT DESERTS DESERVE DESIGNS DESIRED DESIRES DESISTS DESKILL DESKTOP DESPAIR
DESPISE DESPITE DESPOIL DESPOTS DESSERT DESTINE DESTINY DESTROY DETAILS DETAINS DETECTS DETENTE
DETESTS DETOURS DETOXED DETOXES DETRACT DEVALUE DEVELOP DEVIANT DEVIATE DEVICES DEVILED DEVILRY
DEVIOUS DEVISED DEVISES DEVOLVE DEVOTED DEVOTEE DEVOTES DEVOURS DEWCLAW DEWDROP DEWIEST DEWLAPS
DIADEMS DIAGRAM DIALECT DIALING DIAMOND DIAPERS DIARIES DIARIST DIATOMS DIBBLED DIBBLES DICIEST
DICKENS DICKERS DICKEYS DICTATE DICTION DIDDLED DIDDLER DIDDLES DIDDUMS DIESELS DIETARY DIETERS
DIETING DIFFERS DIFFING DIFFUSE DIGESTS DIGGERS DIGGING DIGICAM DIGITAL DIGNIFY DIGNITY DIGRAPH
DIGRESS DIKTATS DILATED DILATES DILATOR DILEMMA DILLIES DILUTED DILUTES DIMMERS DIMMEST DIMMING
DIMNESS DIMPLED DIMPLES DIMWITS DINETTE DINGBAT DINGIER DINGILY DINGING DINGLES DINGOES DINKIER
DINKIES DINNERS DINNING DIOCESE DIORAMA DIOXIDE DIOXINS DIPLOID DIPLOMA DIPOLES DIPPERS DIPPIER
DIPPING DIPTYCH DIRECTS DIREFUL DIRNDLS DIRTIED DIRTIER DIRTIES DIRTILY DISABLE DISARMS DISAVOW
DISBAND DISBARS DISCARD DISCERN DISCOED DISCORD DISCUSS DISDAIN DISEASE DISGUST DISHING DISHPAN
DISHRAG DISLIKE DISMAYS DISMISS DISOBEY DISOWNS DISPELS DISPLAY DISPORT DISPOSE DISPUTE DISROBE
DISRUPT DISSECT DISSENT DISSING DISTAFF DISTANT DISTEND DISTILL DISTORT DISTURB DISUSED DISUSES
DITCHED DITCHES DITHERS DITTIES DITTOED DIURNAL DIVERGE DIVERSE DIVERTS DIVESTS DIVIDED DIVIDER
DIVIDES DIVINED DIVINER DIVINES DIVISOR DIVORCE DIVULGE DIVVIED DIVVIES DIZZIED DIZZIER DIZZIES
DIZZILY DOBBING DOBBINS DOCENTS DOCKERS DOCKETS DOCKING DOCTORS DODDERS DODDERY DODGEMS DODGERS
DODGIER DODGING DOESKIN DOFFING DOGCART DOGFISH DOGGIER DOGGIES DOGGING DOGGONE DOGLEGS DOGSLED
DOGTROT DOGWOOD DOILIES DOLEFUL DOLLARS DOLLIES DOLLING DOLLOPS DOLMENS DOLPHIN DOLTISH DOMAINS
DONATED DONATES DONGING DONGLES DONKEYS DONNING DONNISH DOODADS DOODAHS DOODLED DOODLER DOODLES
DOOMING DOORMAN DOORMAT DOORMEN DOORWAY DOPIEST DORKIER DORMANT DORMERS DORMICE DOSAGES DOSSERS
DOSSIER DOSSING DOTARDS DOTCOMS DOTTIER DOTTING DOUBLED DOUBLES DOUBLET DOUBTED DOUBTER DOUCHED
DOUCHES DOUGHTY DOUREST DOUSING DOVECOT DOWAGER DOWDIER DOWDIES DOWDILY DOWELED DOWERED DOWNERS
DOWNIER DOWNING DOWRIES DOWSERS DOWSING DOYENNE DOZENTH DOZIEST DRABBER DRACHMA DRAFTED DRAFTEE
DRAFTER DRAGGED DRAGNET DRAGONS DRAGOON DRAINED DRAINER DRAPERS DRAPERY DRAPING DRASTIC DRATTED
DRAWERS DRAWING DRAWLED DREADED DREAMED DREAMER DREDGED DREDGER DREDGES DRESSED DRESSER DRESSES
DRIBBLE DRIBLET DRIFTED DRIFTER DRILLED DRILLER DRINKER DRIPPED DRIVELS DRIVERS DRIVING DRIZZLE
DRIZZLY DROGUES DROLLER DRONING DROOLED DROOPED DROPLET DROPOUT DROPPED DROPPER DROUGHT DROVERS
DROWNED DROWSED DROWSES DRUBBED DRUBBER DRUDGED DRUDGES DRUGGED DRUGGIE DRUMLIN DRUMMED DRUMMER
DRUNKEN DRUNKER DRYNESS DRYWALL DUALISM DUALITY DUBBERS DUBBING DUBIETY DUBIOUS DUCHESS DUCHIES
DUCKIER DUCKIES DUCKING DUCTILE DUCTING DUDGEON DUELERS DUELING DUELIST DUELLED DUELLER DUENNAS
DUFFERS DUFFING DUGOUTS DUKEDOM DULLARD DULLEST DULLING DUMBEST DUMDUMS DUMMIES DUMPERS DUMPIER
DUMPING DUNGEON DUNGING DUNKING DUNNEST DUNNING DUODENA DUOPOLY DURABLE DURABLY DURANCE DUSKIER
DUSTBIN DUSTERS DUSTIER DUSTING DUSTMAN DUSTMEN DUSTPAN DUTEOUS DUTIFUL DWARFED DWELLER DWINDLE
DYBBUKS DYNAMIC DYNAMOS DYNASTY EAGERER EAGERLY EAGLETS EARACHE EARBUDS EARDRUM EARFULS EARLDOM
EARLIER EARLOBE EARMARK EARMUFF EARNERS EARNEST EARNING EARPLUG EARRING EARSHOT EARTHED EARTHEN
EARTHLY EARWIGS EASIEST EASTERN EATABLE EBONIES ECHELON ECHOING ECLAIRS ECLIPSE ECLOGUE ECOCIDE
ECOLOGY ECONOMY ECSTASY EDAMAME EDDYING EDGIEST EDGINGS EDIBLES EDIFICE EDIFIED EDIFIER EDIFIES
EDITING EDITION EDITORS EDUCATE EDUCING EERIEST EFFACED EFFACES EFFECTS EFFENDI EFFORTS EFFUSED
EFFUSES EGGCUPS EGGHEAD EGOISTS EGOTISM EGOTIST EIGHTHS EJECTED EJECTOR ELAPSED ELAPSES ELASTIC
ELATING ELATION ELBOWED ELDERLY ELECTED ELECTOR ELEGANT ELEGIAC ELEGIES ELEMENT ELEVATE ELEVENS
ELICITS ELIDING ELISION ELITISM ELITIST ELIXIRS ELLIPSE ELODEAS ELOPING ELUDING ELUSIVE EMAILED
EMANATE EMBALMS EMBANKS EMBARGO EMBARKS EMBASSY EMBLEMS EMBOWER EMBRACE EMBROIL EMBRYOS EMENDED
EMERALD EMERGED EMERGES EMERITA EMETICS EMIGRES EMINENT EMIRATE EMITTED EMITTER EMOTING EMOTION
EMOTIVE EMPATHY EMPEROR EMPIRES EMPIRIC EMPLOYS EMPOWER EMPRESS EMPTIED EMPTIER EMPTIES EMPTILY
EMULATE ENABLED ENABLER ENABLES ENACTED ENAMELS ENAMORS ENAMOUR ENCAMPS ENCASED ENCASES ENCHAIN
ENCHANT ENCLAVE ENCLOSE ENCODED ENCODER ENCODES ENCORED ENCORES ENCRUST ENCRYPT ENCYSTS ENDEARS
ENDEMIC ENDGAME ENDINGS ENDIVES ENDLESS ENDMOST ENDORSE ENDOWED ENDUING ENDURED ENDURES ENDWAYS
ENEMIES ENFOLDS ENFORCE ENGAGED ENGAGES ENGINES ENGORGE ENGRAMS ENGRAVE ENGROSS ENGULFS ENHANCE
ENIGMAS ENJOINS ENJOYED ENLARGE ENLISTS ENLIVEN ENNOBLE ENPLANE ENRAGED ENRAGES ENROLLS ENSIGNS
ENSLAVE ENSNARE ENSUING ENSURED ENSURER ENSURES ENTAILS ENTENTE ENTERED ENTHUSE ENTICED ENTICES
ENTITLE ENTOMBS ENTRANT ENTRAPS ENTREAT ENTREES ENTRIES ENTROPY ENTRUST ENTWINE ENVELOP ENVENOM
ENVIOUS ENVYING ENZYMES EPAULET EPICURE EPIGRAM EPISODE EPISTLE EPITAPH EPITHET EPITOME EPOCHAL
EPOXIED EPOXIES EPSILON EQUABLE EQUABLY EQUALED EQUALLY EQUATED EQUATES EQUATOR EQUERRY EQUINES
EQUINOX ERASERS ERASING ERASURE ERECTED ERECTLY ERECTOR ERELONG EREMITE ERMINES ERODING EROSION
EROSIVE EROTICA EROTICS ERRANDS ERRATAS ERRATIC ERRATUM ERUCTED ERUDITE ERUPTED ESCAPED ESCAPEE
ESCAPES ESCHEWS ESCORTS ESCROWS ESCUDOS ESPOUSE ESPYING ESQUIRE ESSAYED ESSAYER ESSENCE ESTATES
ESTEEMS ESTROUS ESTUARY ETCHERS ETCHING ETERNAL ETHANOL ETHICAL ETHNICS EUCHRED EUCHRES EUGENIC
EUNUCHS EUPHONY EVACUEE EVADERS EVADING EVASION EVASIVE EVENEST EVENING EVICTED EVIDENT EVILEST
EVILLER EVINCED EVINCES EVOKING EVOLVED EVOLVES EXABYTE EXACTED EXACTER EXACTLY EXALTED EXAMINE
EXAMPLE EXCEEDS EXCEPTS EXCERPT EXCISED EXCISES EXCITED EXCITER EXCITES EXCLAIM EXCLUDE EXCRETA
EXCRETE EXCUSED EXCUSES EXECUTE EXEMPTS EXERTED EXHALED EXHALES EXHAUST EXHIBIT EXHORTS EXHUMED
EXHUMES EXIGENT EXILING EXISTED EXITING EXOTICA EXOTICS EXPANDS EXPANSE EXPECTS EXPENDS EXPENSE
EXPERTS EXPIATE EXPIRED EXPIRES EXPLAIN EXPLODE EXPLOIT EXPLORE EXPORTS EXPOSED EXPOSES EXPOUND
EXPRESS EXPUNGE EXTENDS EXTENTS EXTINCT EXTORTS EXTRACT EXTREME EXTRUDE EXUDING EXULTED EXURBAN
EXURBIA EYEBALL EYEBROW EYEFULS EYELASH EYELESS EYELETS EYELIDS EYESORE EYEWASH FABRICS FACADES
FACETED FACIALS FACINGS FACTION FACTOID FACTORS FACTORY FACTUAL FACULTY FADDISH FADDIST FAERIES
FAFFING FAGGING FAIENCE FAILING FAILURE FAINEST FAINTED FAINTER FAINTLY FAIREST FAIRIES FAIRING
FAIRWAY FAJITAS FALCONS FALLACY FALLING FALLOFF FALLOUT FALLOWS FALSELY FALSEST FALSIES FALSIFY
FALSITY FALTERS FAMINES FANATIC FANBOYS FANCIED FANCIER FANCIES FANCILY FANFARE FANNIES FANNING
FANTAIL FANTASY FANZINE FARAWAY FARMERS FARMING FARRAGO FARRIER FARROWS FARTHER FARTING FASCIAS
FASCISM FASCIST FASHION FASTENS FASTEST FASTING FATALLY FATBACK FATEFUL FATHEAD FATHERS FATHOMS
FATIGUE FATNESS FATTENS FATTEST FATTIER FATTIES FATUITY FATUOUS FAUCETS FAULTED FAUVISM FAUVIST
FAVORED FAVOURS FAWNERS FAWNING FEARFUL FEARING FEASTED FEATHER FEATURE FEBRILE FEDERAL FEDORAS
FEEBLER FEEDBAG FEEDERS FEEDING FEEDLOT FEELERS FEELING FEIGNED FEINTED FELINES FELLERS FELLEST
FELLING FELLOWS FELTING FEMALES FEMORAL FENCERS FENCING FENDERS FENDING FERMENT FERMIUM FERNIER
FERRETS FERRIED FERRIES FERROUS FERRULE FERTILE FERULES FERVENT FERVOUR FESSING FESTERS FESTIVE
FESTOON FETCHED FETCHER FETCHES FETLOCK FETTERS FETUSES FEUDING FEVERED FEWNESS FIANCEE FIANCES
FIBBERS FIBBING FIBRILS FIBROID FIBROUS FIBULAE FIBULAR FICKLER FICTION FICTIVE FIDDLED FIDDLER
FIDDLES FIDGETS FIDGETY FIEFDOM FIELDED FIELDER FIERCER FIERIER FIESTAS FIFTEEN FIFTHLY FIFTIES
FIGHTER FIGMENT FIGURED FIGURES FILBERT FILCHED FILCHES FILINGS FILLERS FILLETS FILLIES FILLING
FILLIPS FILMIER FILMING FILTERS FINAGLE FINALES FINALLY FINANCE FINCHES FINDERS FINDING FINESSE
FINGERS FINIALS FINICAL FINICKY FINISES FINKING FIREARM FIREBOX FIREBUG FIREFLY FIREMAN FIREMEN
FIRINGS FIRMEST FIRMING FIRSTLY FISCALS FISHERS FISHERY FISHIER FISHILY FISHING FISHNET FISSILE
FISSION FISSURE FISTFUL FISTULA FITMENT FITNESS FITTERS FITTEST FITTING FIXABLE FIXATED FIXATES
FIXEDLY FIXINGS FIXTURE FIZZIER FIZZING FIZZLED FIZZLES FLACCID FLAGGED FLAGMAN FLAGMEN FLAGONS
FLAILED FLAKIER FLAKING FLAMAGE FLAMBES FLAMERS FLAMING FLANGES FLANKED FLANKER FLANNEL FLAPPED
FLAPPER FLAREUP FLARING FLASHED FLASHER FLASHES FLATBED FLATCAR FLATLET FLATTED FLATTEN FLATTER
FLATTOP FLAUNTS FLAVORS FLAVOUR FLAWING FLAYING FLEABAG FLEAPIT FLECKED FLEDGED FLEECED FLEECER
FLEECES FLEEING FLEETED FLEETER FLEETLY FLESHED FLESHES FLESHLY FLEXING FLEXION FLICKED FLICKER
FLIGHTS FLIGHTY FLIPPED FLIPPER FLIRTED FLITTED FLOATED FLOATER FLOCKED FLOGGED FLOGGER FLOODED
FLOODER FLOORED FLOPPED FLORETS FLORINS FLORIST FLOSSED FLOSSES FLOTSAM FLOUNCE FLOUNCY FLOURED
FLOUTED FLOUTER FLOWERS FLOWERY FLOWING FLUBBED FLUENCY FLUFFED FLUIDLY FLUKIER FLUMMOX FLUNKED
FLUSHED FLUSHER FLUSHES FLUSTER FLUTING FLUTIST FLUTTER FLUVIAL FLUXING FLYABLE FLYAWAY FLYLEAF
FLYOVER FLYPAST FLYTRAP FLYWAYS FOALING FOAMIER FOAMING FOBBING FOCALLY FOCUSED FOCUSES FODDERS
FOGGIER FOGGILY FOGGING FOGHORN FOGYISH FOIBLES FOILING FOISTED FOLDERS FOLDING FOLDOUT FOLIAGE
FOLKWAY FOLLIES FOLLOWS FOMENTS FONDANT FONDEST FONDLED FONDLES FONDUES FOODIES FOOLERY FOOLING
FOOLISH FOOTAGE FOOTERS FOOTING FOOTMAN FOOTMEN FOOTSIE FOPPERY FOPPISH FORAGED FORAGER FORAGES
FORAYED FORBADE FORBEAR FORBIDS FORBORE FORCEPS FORCING FORDING FOREARM FOREIGN FORELEG FOREMAN
FOREMEN FORESAW FORESEE FORESTS FOREVER FORFEIT FORGAVE FORGERS FORGERY FORGETS FORGING FORGIVE
FORGOER FORGOES FORGONE FORKFUL FORKING FORLORN FORMALS FORMATS FORMING FORMULA FORSAKE FORSOOK
FORTIES FORTIFY FORTUNE FORWARD FORWENT FOSSILS FOSTERS FOULARD FOULEST FOULING FOUNDED FOUNDER
FOUNDRY FOURTHS FOWLING FOXFIRE FOXHOLE FOXHUNT FOXIEST FOXTROT FRACKED FRACTAL FRAGILE FRAILER
FRAILLY FRAILTY FRAMERS FRAMING FRANKED FRANKER FRANKLY FRANTIC FRAPPES FRAUGHT FRAYING FRAZZLE
FREAKED FRECKLE FRECKLY FREEBIE FREEDOM FREEING FREEMAN FREEMEN FREESIA FREEWAY FREEZER FREEZES
FREIGHT FRESHEN FRESHER FRESHET FRESHLY FRETFUL FRETSAW FRETTED FRIABLE FRIDGES FRIENDS FRIEZES
FRIGATE FRIGGED FRIGHTS FRILLED FRINGED FRINGES FRISKED FRISSON FRITTER FRIZZED FRIZZES FRIZZLE
FRIZZLY FROGMAN FROGMEN FROLICS FRONTAL FRONTED FROSTED FROTHED FROWARD FROWNED FRUITED FRUSTUM
FUCHSIA FUDDLED FUDDLES FUDGING FUEHRER FUELING FUELLED FUHRERS FULCRUM FULFILL FULLERS FULLEST
FULLING FULSOME FUMBLED FUMBLER FUMBLES FUMIEST FUNDING FUNERAL FUNFAIR FUNGOID FUNGOUS FUNKIER
FUNKING FUNNELS FUNNEST FUNNIER FUNNIES FUNNILY FURBISH FURIOUS FURLING FURLONG FURNACE FURNISH
FURRIER FURRING FURROWS FURTHER FURTIVE FUSIBLE FUSIONS FUSSIER FUSSILY FUSSING FUSSPOT FUSTIAN
FUSTIER FUTURES FUTZING FUZZIER FUZZILY FUZZING GABBIER GABBING GABBLED GABBLES GABFEST GADDERS
GADDING GADGETS GAFFERS GAFFING GAGGING GAGGLES GAINERS GAINFUL GAINING GAINSAY GAITERS GALLANT
GALLEON GALLERY GALLEYS GALLING GALLIUM GALLONS GALLOPS GALLOWS GALOOTS GALUMPH GAMBITS GAMBLED
GAMBLER GAMBLES GAMBOLS GAMETES GAMETIC GAMIEST GAMINES GANDERS GANGING GANGLIA GANGSTA GANGWAY
GANNETS GANTLET GARAGED GARAGES GARBAGE GARBING GARBLED GARBLES GARCONS GARDENS GARFISH GARGLED
GARGLES GARLAND GARMENT GARNERS GARNETS GARNISH GARRETS GARROTE GARTERS GASBAGS GASEOUS GASHING
GASKETS GASOHOL GASPING GASSIER GASSING GASTRIC GATEAUX GATEWAY GATHERS GAUCHER GAUCHOS GAUDIER
GAUDILY GAUGING GAUNTER GAUZIER GAVOTTE GAWKIER GAWKILY GAWKING GAWPING GAYNESS GAZEBOS GAZELLE
GAZETTE GAZUMPS GEARBOX GEARING GEEKIER GEEZERS GELATIN GELDING GELLING GENDERS GENERAL GENERIC
GENESES GENESIS GENETIC GENITAL GENNING GENOMES GENTEEL GENTIAN GENTILE GENTLED GENTLER GENTLES
GENUINE GEODESY GEOLOGY GERBILS GERMANE GERUNDS GESTALT GESTAPO GESTATE GESTURE GETAWAY GETTING
GEWGAWS GEYSERS GHASTLY GHERKIN GHETTOS GHOSTED GHOSTLY GIBBERS GIBBETS GIBBONS GIBBOUS GIBLETS
GIDDIER GIDDILY GIFTING GIGABIT GIGGING GIGGLED GIGGLER GIGGLES GIGOLOS GILDERS GILDING GILLIES
GILLION GIMBALS GIMLETS GIMMICK GIMPING GINGERS GINGERY GINGHAM GINNING GINSENG GIRAFFE GIRDERS
GIRDING GIRDLED GIRDLES GIRLISH GIRTING GIVINGS GIZZARD GLACEED GLACIAL GLACIER GLADDEN GLADDER
GLAMOUR GLANCED GLANCES GLANDES GLARING GLASSED GLASSES GLAZIER GLAZING GLEAMED GLEANED GLEANER
GLEEFUL GLENOID GLIBBER GLIDERS GLIDING GLIMMER GLIMPSE GLINTED GLISTEN GLISTER GLITTER GLOATED
GLOBING GLOBULE GLORIED GLORIES GLORIFY GLOSSED GLOSSES GLOTTAL GLOTTIS GLOVING GLOWERS GLOWING
GLUCOSE GLUIEST GLUMMER GLUTTED GLUTTON GNARLED GNASHED GNASHES GNAWING GNOCCHI GNOMISH GOADING
GOALIES GOATEES GOBBETS GOBBING GOBBLED GOBBLER GOBBLES GOBLETS GOBLINS GODDAMN GODDESS GODHEAD
GODHOOD GODLESS GODLIER GODLIKE GODSEND GODSONS GOGGLED GOGGLES GOITERS GOITRES GOLFERS GOLFING
GOLLIES GONADAL GONDOLA GONGING GOOBERS GOODBYE GOODIES GOODISH GOOFIER GOOFING GOOGLED GOOGLES
GOOIEST GOOSING GOPHERS GORGING GORGONS GORIEST GORILLA GOSHAWK GOSLING GOSPELS GOSSIPS GOSSIPY
GOTCHAS GOUACHE GOUGERS GOUGING GOULASH GOURDES GOURMET GOUTIER GOVERNS GOWNING GRABBED GRABBER
GRACING GRACKLE GRADATE GRADERS GRADING GRADUAL GRAFTED GRAFTER GRAHAMS GRAINED GRAMMAR GRAMPUS
GRANARY GRANDAM GRANDEE GRANDER GRANDLY GRANDMA GRANDPA GRANGES GRANITE GRANOLA GRANTED GRANTEE
GRANTER GRANULE GRAPHED GRAPHIC GRAPNEL GRAPPLE GRASPED GRASSED GRASSES GRATERS GRATIFY GRATING
GRATINS GRAVELS GRAVELY GRAVEST GRAVIES GRAVING GRAVITY GRAYEST GRAYING GRAYISH GRAZERS GRAZING
GREASED GREASER GREASES GREATER GREATLY GREENED GREENER GREENLY GREETED GREETER GREMLIN GRENADE
GREPPED GREYING GREYISH GRIBBLE GRIDDLE GRIEVED GRIEVER GRIEVES GRIFFIN GRIFFON GRILLED GRILLES
GRIMACE GRIMIER GRIMING GRIMMER GRINDER GRINGOS GRINNED GRIPERS GRIPING GRIPPED GRIPPER GRISTLE
GRISTLY GRITTED GRITTER GRIZZLE GRIZZLY GROANED GROCERS GROCERY GROKKED GROMMET GROOMED GROOMER
GROOVED GROOVES GROPERS GROPING GROSSED GROSSER GROSSES GROSSLY GROUCHY GROUNDS GROUPED GROUPER
GROUPIE GROUSED GROUSER GROUSES GROUTED GROVELS GROWERS GROWING GROWLED GROWLER GROWNUP GROWTHS
GRUBBED GRUBBER GRUDGED GRUDGES GRUFFER GRUFFLY GRUMBLE GRUNGES GRUNION GRUNTED GUANINE GUARANI
GUARDED GUARDER GUESSED GUESSER GUESSES GUESTED GUFFAWS GUIDERS GUIDING GUILDER GUINEAS GUITARS
GULCHES GULDENS GULLETS GULLIES GULLING GULPERS GULPING GUMBALL GUMBOIL GUMBOOT GUMDROP GUMMIER
GUMMING GUMSHOE GUNBOAT GUNFIRE GUNNELS GUNNERS GUNNERY GUNNING GUNSHIP GUNSHOT GUNWALE GUPPIES
GURGLED GURGLES GURNEYS GUSHERS GUSHIER GUSHING GUSSETS GUSSIED GUSSIES GUSTIER GUSTILY GUSTING
GUTLESS GUTSIER GUTTERS GUTTIER GUTTING GUVNORS GUZZLED GUZZLER GUZZLES GYMNAST GYMSLIP GYPSIES
GYRATED GYRATES GYRATOR HABITAT HABITUE HACKERS HACKING HACKISH HACKLES HACKNEY HACKSAW HADDOCK
HAFNIUM HAGGARD HAGGISH HAGGLED HAGGLER HAGGLES HAHNIUM HAILING HAIRCUT HAIRDOS HAIRIER HAIRNET
HAIRPIN HALBERD HALCYON HALFWAY HALFWIT HALIBUT HALLOOS HALLOWS HALLWAY HALOGEN HALOING HALTERS
HALTING HALVING HALYARD HAMBURG HAMLETS HAMMERS HAMMIER HAMMING HAMMOCK HAMPERS HAMSTER HANDBAG
HANDCAR HANDFUL HANDGUN HANDIER HANDILY HANDING HANDLED HANDLER HANDLES HANDOUT HANDSAW HANDSET
HANGARS HANGDOG HANGERS HANGING HANGMAN HANGMEN HANGOUT HANGUPS HANKERS HANKIES HANSOMS HAPLESS
HAPLOID HAPPENS HAPPIER HAPPILY HARBORS HARBOUR HARDENS HARDEST HARDHAT HARDIER HARDILY HARDTOP
HARELIP HARICOT HARKING HARLOTS HARMFUL HARMING HARMONY HARNESS HARPIES HARPING HARPIST HARPOON
HARRIED HARRIER HARRIES HARROWS HARSHER HARSHLY HARVEST HASHING HASHISH HASHTAG HASSLED HASSLES
HASSOCK HASTENS HASTIER HASTILY HASTING HATBAND HATCHED HATCHES HATCHET HATEFUL HATPINS HATREDS
HATTERS HATTING HAUBERK HAUGHTY HAULAGE HAULERS HAULIER HAULING HAUNTED HAUNTER HAUTEUR HAWKERS
HAWKING HAWKISH HAWSERS HAYCOCK HAYLOFT HAYMOWS HAYRICK HAYRIDE HAYSEED HAYWIRE HAZARDS HAZIEST
HAZINGS HEADERS HEADIER HEADILY HEADING HEADMAN HEADMEN HEADPIN HEADSET HEADWAY HEALERS HEALING
HEALTHY HEAPING HEARERS HEARING HEARKEN HEARSAY HEARSES HEARTEN HEARTHS HEATERS HEATHEN HEATHER
HEATING HEAVENS HEAVERS HEAVIER HEAVIES HEAVILY HEAVING HECKLED HECKLER HECKLES HECTARE HECTORS
HEDGERS HEDGING HEEDFUL HEEDING HEEHAWS HEELING HEFTIER HEFTILY HEFTING HEGIRAS HEIFERS HEIGHTS
HEINOUS HEIRESS HEISTED HELICAL HELICES HELIPAD HELLCAT HELLION HELLISH HELLUVA HELMETS HELPERS
HELPFUL HELPING HEMLINE HEMLOCK HEMMERS HEMMING HENNAED HENPECK HEPARIN HEPATIC HEPPEST HERALDS
HERBAGE HERBALS HERDERS HERDING HERETIC HERMITS HERNIAL HERNIAS HEROICS HEROINE HEROINS HEROISM
HERRING HERSELF HESSIAN HETEROS HEXAGON HEYDAYS HIBACHI HICCUPS HICKEYS HICKORY HIDEOUS HIDEOUT
HIDINGS HIGHBOY HIGHERS HIGHEST HIGHWAY HIJACKS HILLIER HILLOCK HILLTOP HIMSELF HINDERS HINGING
HINTERS HINTING HIPBATH HIPBONE HIPNESS HIPPEST HIPPIES HIPPING HIPSTER HIRSUTE HISSING HISTORY
HITCHED HITCHER HITCHES HITTERS HITTING HOAGIES HOARDED HOARDER HOARIER HOARSER HOAXERS HOAXING
HOBBIES HOBBITS HOBBLED HOBBLER HOBBLES HOBNAIL HOBNOBS HOCKING HOECAKE HOEDOWN HOGBACK HOGGING
HOGGISH HOGTIED HOGTIES HOGWASH HOICKED HOISTED HOKIEST HOLDALL HOLDERS HOLDING HOLDOUT HOLDUPS
HOLIDAY HOLIEST HOLLERS HOLLIES HOLLOWS HOLMIUM HOLSTER HOMAGES HOMBRES HOMBURG HOMEBOY HOMERED
HOMIEST HOMINID HOMONYM HONCHOS HONESTY HONEYED HONKERS HONKING HONORED HONOREE HONORER HONOURS
HOODIES HOODING HOODLUM HOODOOS HOOFERS HOOFING HOOKAHS HOOKERS HOOKING HOOKUPS HOOPING HOOTERS
HOOTING HOOVERS HOPEFUL HOPPERS HOPPING HORDING HORIZON HORMONE HORNETS HORNIER HORRIFY HORRORS
HORSIER HORSING HOSANNA HOSIERS HOSIERY HOSPICE HOSTAGE HOSTELS HOSTESS HOSTILE HOSTING HOSTLER
HOTBEDS HOTCAKE HOTFOOT HOTHEAD HOTKEYS HOTLINK HOTNESS HOTPOTS HOTSHOT HOTTEST HOTTING HOUNDED
HOUSING HOVERED HOWBEIT HOWDAHS HOWEVER HOWLERS HOWLING HOYDENS HUBBIES HUBBUBS HUBCAPS HUDDLED
HUDDLES HUFFIER HUFFILY HUFFING HUGGING HULKING HULLERS HULLING HUMANER HUMANLY HUMBLED HUMBLER
HUMBLES HUMBUGS HUMDRUM HUMERAL HUMERUS HUMIDLY HUMIDOR HUMMERS HUMMING HUMMOCK HUMORED HUMOURS
HUMPHED HUMPING HUNCHED HUNCHES HUNDRED HUNGERS HUNKERS HUNKIER HUNTERS HUNTING HURDLED HURDLER
HURDLES HURLERS HURLING HURRAHS HURRIED HURRIES HURTFUL HURTING HURTLED HURTLES HUSBAND HUSHING
HUSKERS HUSKIER HUSKIES HUSKILY HUSKING HUSSARS HUSSIES HUSTLED HUSTLER HUSTLES HUTCHES HUZZAHS
HYBRIDS HYDRANT HYDRATE HYDROUS HYGIENE HYMNALS HYMNING HYPHENS IAMBICS ICEBERG ICEBOAT ICECAPS
ICICLES ICINESS ICKIEST IDEALLY IDIOTIC IDOLIZE IDYLLIC IFFIEST IGNEOUS IGNITED IGNITES IGNOBLE
IGNOBLY IGNORED IGNORES IGUANAS ILEITIS ILLEGAL ILLICIT ILLNESS IMAGERY IMAGINE IMAGING IMAGOES
IMBIBED IMBIBER IMBIBES IMBUING IMITATE IMMENSE IMMERSE IMMORAL IMMURED IMMURES IMPACTS IMPAIRS
IMPALAS IMPALED IMPALES IMPANEL IMPARTS IMPASSE IMPASTO IMPEACH IMPEDED IMPEDES IMPENDS IMPERIL
IMPETUS IMPIETY IMPINGE IMPIOUS IMPLANT IMPLIED IMPLIES IMPLODE IMPLORE IMPORTS IMPOSED IMPOSER
IMPOSES IMPOSTS IMPOUND IMPRESS IMPRINT IMPROVE IMPUGNS IMPULSE IMPURER IMPUTED IMPUTES INANELY
INANEST INANITY INAPTLY INBOARD INBOUND INBOXES INBREED INBUILT INCENSE INCHING INCISED INCISES
INCISOR INCITED INCITER INCITES INCLINE INCLUDE INCOMER INCOMES INCUBUS INDENTS INDEXED INDEXER
INDEXES INDICES INDICTS INDITED INDITES INDOORS INDUCED INDUCER INDUCES INDUCTS INDULGE INDWELL
INDWELT INEPTLY INERTIA INERTLY INEXACT INFANCY INFANTS INFARCT INFECTS INFERNO INFESTS INFIDEL
INFIELD INFILLS INFLAME INFLATE INFLECT INFLICT INFLOWS INFORMS INFUSED INFUSER INFUSES INGENUE
INGESTS INGRAIN INGRATE INGRESS INGROWN INHABIT INHALED INHALER INHALES INHERED INHERES INHERIT
INHIBIT INHUMAN INITIAL INJECTS INJURED INJURER INJURES INKBLOT INKIEST INKLING INKWELL INMATES
INNARDS INNINGS INQUEST INQUIRE INQUIRY INROADS INSANER INSEAMS INSECTS INSERTS INSHORE INSIDER
INSIDES INSIGHT INSIPID INSISTS INSOFAR INSOLES INSPECT INSPIRE INSTALL INSTANT INSTATE INSTEAD
INSTEPS INSTILL INSULAR INSULIN INSULTS INSURED INSURER INSURES INTAKES INTEGER INTENDS INTENSE
INTENTS INTERIM INTERNS INTONED INTONER INTONES INTRANS INTROIT INTRUDE INTUITS INURING INVADED
INVADER INVADES INVALID INVEIGH INVENTS INVERSE INVERTS INVESTS INVITED INVITEE INVITES INVOICE
INVOKED INVOKES INVOLVE INWARDS IODIDES IODIZED IODIZES IONIZED IONIZER IONIZES IPECACS IRATELY
IRIDIUM IRKSOME IRONIES IRONING IRRUPTS ISLANDS ISOBARS ISOLATE ISOMERS ISOTOPE ISSUERS ISSUING
ISTHMUS ITALICS ITCHIER ITCHING ITEMIZE ITERATE IVORIES JABBERS JABBING JACKALS JACKASS JACKDAW
JACKETS JACKING JACKPOT JADEDLY JADEITE JAGGIES JAGUARS JAILERS JAILING JAMMIER JAMMING JANGLED
JANGLER JANGLES JANITOR JARFULS JARRING JASMINE JAUNTED JAVELIN JAWBONE JAWLINE JAYBIRD JAYWALK
JAZZIER JAZZING JEALOUS JEERING JEJUNUM JELLIED JELLIES JELLING JEMMIED JEMMIES JENNETS JENNIES
JERKIER JERKILY JERKING JERKINS JERSEYS JESTERS JESTING JETPORT JETTIES JETTING JEWELED JEWELER
JEWELRY JIBBING JIFFIES JIGGERS JIGGING JIGGLED JIGGLES JIGSAWS JILTING JIMMIED JIMMIES JINGLED
JINGLES JINKING JINXING JITNEYS JITTERS JITTERY JOBBERS JOBBING JOBLESS JOCKEYS JOCULAR JOGGERS
JOGGING JOGGLED JOGGLES JOINERS JOINERY JOINING JOINTED JOINTLY JOKIEST JOLLIED JOLLIER JOLLIES
JOLLILY JOLLITY JOLTERS JOLTING JONQUIL JOSHERS JOSHING JOSTLED JOSTLES JOTTERS JOTTING JOUNCED
JOUNCES JOURNAL JOURNEY JOURNOS JOUSTED JOUSTER JOWLIER JOYLESS JOYRIDE JOYRODE JUBILEE JUDDERS
JUDGING JUGFULS JUGGING JUGGLED JUGGLER JUGGLES JUGULAR JUICERS JUICIER JUICILY JUICING JUJITSU
JUJUBES JUKEBOX JUMBLED JUMBLES JUMPERS JUMPIER JUMPILY JUMPING JUNGLES JUNIORS JUNIPER JUNKERS
JUNKETS JUNKIER JUNKIES JUNKING JURIDIC JURISTS JURYMAN JURYMEN JUSTEST JUSTICE JUSTIFY JUTTING
KADDISH KAHUNAS KAISERS KARAKUL KARAOKE KATYDID KAYAKED KAYOING KEELING KEENEST KEENING KEEPERS
KEEPING KELVINS KENNELS KENNING KERATIN KERNELS KESTREL KETCHES KETCHUP KETTLES KEYHOLE KEYNOTE
KEYPADS KEYWORD KIBBLED KIBBLES KIBBUTZ KICKERS KICKIER KICKING KICKOFF KIDDERS KIDDIES KIDDING
KIDDISH KIDNAPS KIDNEYS KIDSKIN KILLERS KILLING KILLJOY KILNING KILOTON KIMONOS KINDEST KINDLED
KINDLES KINDRED KINETIC KINFOLK KINGDOM KINGPIN KINKIER KINKILY KINKING KINSHIP KINSMAN KINSMEN
KIPPERS KIPPING KISSERS KISSING KISSOFF KITCHEN KITSCHY KITTENS KITTIES KITTING KLAXONS KLUDGED
KLUDGES KLUTZES KNACKER KNAVERY KNAVISH KNEADED KNEADER KNEECAP KNEEING KNELLED KNICKER KNIFING
KNIGHTS KNISHES KNITTED KNITTER KNOBBLY KNOCKED KNOCKER KNOTTED KNOWING KNUCKLE KNURLED KOOKIER
KOPECKS KOSHERS KOWTOWS KRYPTON KUCHENS KUMQUAT LABELED LABIALS LABORED LABORER LABOURS LACIEST
LACKEYS LACKING LACONIC LACQUER LACTATE LACTEAL LACTOSE LACUNAE LADDERS LADDIES LADDISH LADINGS
LADLING LADYBUG LAGGARD LAGGING LAGOONS LAMBADA LAMBDAS LAMBENT LAMBING LAMBKIN LAMENTS LAMINAE
LAMINAR LAMMING LAMPOON LAMPREY LANCERS LANCETS LANCING LANDAUS LANDING LANGUID LANGUOR LANKEST
LANKIER LANOLIN LANTERN LANYARD LAPDOGS LAPPETS LAPPING LAPSING LAPTOPS LAPWING LARCENY LARCHES
LARDERS LARDIER LARDING LARGELY LARGESS LARGEST LARGISH LARIATS LARKING LASAGNA LASHING LASSIES
LASSOED LASTING LATCHED LATCHES LATENCY LATERAL LATHERS LATHERY LATHING LATICES LATRINE LATTICE
LAUDING LAUGHED LAUNDER LAUNDRY LAURELS LAWLESS LAWSUIT LAWYERS LAXNESS LAYAWAY LAYERED LAYETTE
LAYOFFS LAYOUTS LAYOVER LAZIEST LAZYING LEACHED LEACHES LEADERS LEADING LEAFAGE LEAFIER LEAFING
LEAFLET LEAGUED LEAGUES LEAKAGE LEAKIER LEAKING LEANEST LEANING LEAPERS LEAPING LEARNED LEARNER
LEASERS LEASHED LEASHES LEASING LEATHER LEAVENS LEAVERS LEAVING LECHERS LECHERY LECHING LECTERN
LECTURE LEDGERS LEECHED LEECHES LEERIER LEERING LEEWARD LEFTEST LEFTIES LEFTISM LEFTIST LEGALLY
LEGATEE LEGATES LEGATOS LEGENDS LEGGIER LEGGING LEGHORN LEGIBLE LEGIBLY LEGIONS LEGLESS LEGROOM
LEGUMES LEGWORK LEISURE LEMMING LENDERS LENDING LENGTHS LENGTHY LENIENT LENTILS LEONINE LEOPARD
LEOTARD LEPROSY LEPROUS LEPTONS LESBIAN LESIONS LESSEES LESSENS LESSONS LESSORS LETDOWN LETTERS
LETTING LETTUCE LEVELED LEVELER LEVELLY LEVERED LEVIERS LEVYING LEWDEST LEXICAL LEXICON LIAISED
LIAISES LIAISON LIBBERS LIBELED LIBELER LIBERAL LIBERTY LIBIDOS LIBRARY LICENCE LICENSE LICHENS
LICITLY LICKING LIDLESS LIEFEST LIFTERS LIFTING LIFTOFF LIGATED LIGATES LIGHTED LIGHTEN LIGHTER
LIGHTLY LIGNITE LIKABLE LIKENED LILTING LIMBERS LIMEADE LIMIEST LIMITED LIMITER LIMNING LIMPEST
LIMPETS LIMPING LINDENS LINEAGE LINEMAN LINEMEN LINEUPS LINGERS LINGOES LINGUAL LININGS LINKAGE
LINKING LINKMAN LINKMEN LINKUPS LINNETS LINSEED LINTELS LINTIER LINTING LIONESS LIONIZE LIPREAD
LIQUEFY LIQUEUR LIQUIDS LIQUORS LISPERS LISPING LISSOME LISTENS LISTING LITCHIS LITERAL LITHELY
LITHEST LITHIUM LITOTES LITTERS LITTLER LITURGY LIVABLE LIVENED LIVIDLY LIVINGS LIZARDS LOADERS
LOADING LOAFERS LOAFING LOAMIER LOANERS LOANING LOATHED LOATHER LOATHES LOBBERS LOBBIED LOBBIES
LOBBING LOBSTER LOCALES LOCALLY LOCATED LOCATES LOCATOR LOCKERS LOCKETS LOCKING LOCKJAW LOCKOUT
LOCKUPS LOCUSTS LODGERS LODGING LOFTIER LOFTILY LOFTING LOGBOOK LOGGERS LOGGIAS LOGGING LOGICAL
LOGIEST LOGJAMS LOGOFFS LOGOUTS LOITERS LOLCATS LOLLIES LOLLING LOLLOPS LONGBOW LONGEST LONGING
LONGISH LOOFAHS LOOKERS LOOKING LOOKOUT LOOMING LOONIER LOONIES LOOPIER LOOPING LOOSELY LOOSENS
LOOSEST LOOSING LOOTERS LOOTING LOPPING LORDING LORISES LORRIES LOSINGS LOTIONS LOTTERY LOTUSES
LOUDEST LOUNGED LOUNGER LOUNGES LOURING LOUSIER LOUSILY LOUSING LOUTISH LOUVERS LOUVRED LOUVRES
LOVABLE LOVABLY LOWBORN LOWBOYS LOWBROW LOWDOWN LOWERED LOWLAND LOWLIER LOWLIFE LOWNESS LOYALER
LOYALLY LOYALTY LOZENGE LUBBERS LUCIDLY LUCKIER LUCKILY LUCKING LUFFING LUGGAGE LUGGERS LUGGING
LUGHOLE LUGSAIL LULLABY LULLING LUMBAGO LUMBERS LUMPIER LUMPING LUMPISH LUNATIC LUNCHED LUNCHES
LUNGFUL LUNGING LUPINES LURCHED LURCHES LURIDLY LURKERS LURKING LUSHEST LUSTFUL LUSTIER LUSTILY
LUSTING LYCEUMS LYNCHED LYNCHER LYNCHES LYRICAL MACABRE MACADAM MACAQUE MACHETE MACHINE MACRAME
MACRONS MADCAPS MADDENS MADDERS MADDEST MADDING MADNESS MADRASA MAESTRO MAFIOSI MAFIOSO MAGENTA
MAGGOTS MAGGOTY MAGICAL MAGNATE MAGNETO MAGNETS MAGNIFY MAGNUMS MAGPIES MAHATMA MAHOUTS MAIDENS
MAILBAG MAILBOX MAILERS MAILING MAILLOT MAILMAN MAILMEN MAIMING MAINTOP MAJESTY MAJORED MAJORLY
MAKEUPS MAKINGS MALAISE MALARIA MALEFIC MALIGNS MALLARD MALLETS MALLOWS MALTEDS MALTIER MALTING
MALTOSE MALWARE MAMBOED MAMMALS MAMMARY MAMMIES MAMMOTH MANACLE MANAGED MANAGER MANAGES MANANAS
MANATEE MANDALA MANDATE MANDREL MANGERS MANGIER MANGLED MANGLER MANGLES MANGOES MANHOLE MANHOOD
MANHUNT MANIACS MANIKIN MANIOCS MANKIND MANLIER MANLIKE MANNERS MANNING MANNISH MANSARD MANSION
MANTELS MANTLED MANTLES MANTRAS MANUALS MANUMIT MANURED MANURES MAPPERS MAPPING MARABOU MARACAS
MARAUDS MARBLED MARBLES MARCHED MARCHER MARCHES MARGINS MARIMBA MARINAS MARINER MARINES MARITAL
MARKERS MARKETS MARKING MARKKAA MARKUPS MARLINS MARMOTS MAROONS MARQUEE MARQUES MARQUIS MARRIED
MARRIES MARRING MARROWS MARSHAL MARSHES MARTENS MARTIAL MARTIAN MARTINI MARTINS MARTYRS MARVELS
MASCARA MASCOTS MASHERS MASHING MASHUPS MASKERS MASKING MASONIC MASONRY MASQUES MASSAGE MASSEUR
MASSIFS MASSING MASSIVE MASTERS MASTERY MASTIFF MASTOID MATADOR MATCHED MATCHES MATINEE MATRONS
MATTERS MATTING MATTOCK MATURED MATURER MATURES MATZOHS MATZOTH MAUDLIN MAULERS MAULING MAUNDER
MAWKISH MAXILLA MAXIMAL MAXIMUM MAYDAYS MAYORAL MAYPOLE MAZURKA MEADOWS MEALIER MEANDER MEANEST
MEANIES MEANING MEASLES MEASURE MEATIER MEDDLED MEDDLER MEDDLES MEDIANS MEDIATE MEDICAL MEDICOS
MEDIUMS MEDLEYS MEDULLA MEDUSAE MEEKEST MEETING MEGABIT MEGATON MEIOSIS MEIOTIC MELANGE MELANIN
MELDING MELLOWS MELODIC MELTING MEMBERS MEMENTO MEMOIRS MENACED MENACES MENAGES MENDERS MENDING
MENFOLK MENIALS MENISCI MENORAH MENTHOL MENTION MENTORS MEOWING MERCERS MERCIES MERCURY MERGERS
MERGING MERINOS MERITED MERMAID MERRIER MERRILY MESCALS MESHING MESSAGE MESSIAH MESSIER MESSILY
MESSING MESTIZO METALED METEORS METERED METHANE METHODS METIERS METRICS MEWLING MIASMAS MICKEYS
MICROBE MICRONS MIDDENS MIDDIES MIDDLES MIDGETS MIDLAND MIDLIFE MIDMOST MIDRIBS MIDRIFF MIDSIZE
MIDTERM MIDTOWN MIDWAYS MIDWEEK MIDWIFE MIDYEAR MIFFING MIGRANT MIGRATE MIKADOS MILDEST MILDEWS
MILEAGE MILIEUS MILITIA MILKERS MILKIER MILKING MILKMAN MILKMEN MILKSOP MILLAGE MILLERS MILLING
MILLION MILTING MIMETIC MIMICRY MIMOSAS MINARET MINCERS MINCING MINDERS MINDFUL MINDING MINDSET
MINERAL MINGLED MINGLES MINIBAR MINIBUS MINICAB MINICAM MINIMAL MINIMUM MINIONS MINIVAN MINNOWS
MINORED MINSTER MINTAGE MINTERS MINTIER MINTING MINUEND MINUETS MINUSES MINUTED MINUTER MINUTES
MINUTIA MIRACLE MIRAGES MIRIEST MIRRORS MISCALL MISCAST MISCUED MISCUES MISDEAL MISDEED MISDOES
MISDONE MISERLY MISFILE MISFIRE MISFITS MISHAPS MISHEAR MISLAID MISLAYS MISLEAD MISNAME MISPLAY
MISREAD MISRULE MISSALS MISSILE MISSING MISSION MISSIVE MISSTEP MISTAKE MISTERS MISTIER MISTILY
MISTIME MISTING MISTOOK MISTRAL MISTYPE MISUSED MISUSES MITERED MITOSES MITOSIS MITOTIC MITRING
MITTENS MIXABLE MIXTURE MIZZENS MOANERS MOANING MOBBING MOBILES MOBSTER MOCKERS MOCKERY MOCKING
MODDING MODELED MODELER MODERNS MODESTY MODICUM MODULAR MODULES MODULUS MOILING MOISTEN MOISTER
MOISTLY MOLDERS MOLDIER MOLDING MOLESTS MOLLIES MOLLIFY MOLLUSC MOLLUSK MOLTERS MOLTING MOMENTA
MOMENTS MOMMIES MONARCH MONEYED MONGERS MONGOLS MONGREL MONIKER MONISTS MONITOR MONKEYS MONKISH
MONOCLE MONODIC MONOMER MONSOON MONSTER MONTAGE MONTHLY MOOCHED MOOCHER MOOCHES MOODIER MOODILY
MOONING MOONLIT MOORHEN MOORING MOOTING MOPIEST MOPPETS MOPPING MORAINE MORALLY MORDANT MOREISH
MORGUES MORNING MOROCCO MORONIC MORPHED MORPHIA MORROWS MORSELS MORTALS MORTARS MORTIFY MORTISE
MOSAICS MOSEYED MOSHING MOSQUES MOSSIER MOTHERS MOTILES MOTIONS MOTIVES MOTLEYS MOTLIER MOTORED
MOTTLED MOTTLES MOTTOES MOULDED MOULDER MOULTED MOUNDED MOUNTED MOUNTER MOURNED MOURNER MOUSERS
MOUSIER MOUSING MOUSSED MOUSSES MOUTHED MOVABLE MUCKIER MUCKING MUDDIED MUDDIER MUDDIES MUDDILY
MUDDLED MUDDLES MUDFLAP MUDFLAT MUDPACK MUDROOM MUEZZIN MUFFING MUFFINS MUFFLED MUFFLER MUFFLES
MUGFULS MUGGERS MUGGIER MUGGING MUGGINS MUGGLES MUGSHOT MUGWUMP MUKLUKS MULCHED MULCHES MULCTED
MULLAHS MULLEIN MULLETS MULLING MULLION MUMBLED MUMBLER MUMBLES MUMMERS MUMMERY MUMMIES MUMMIFY
MUNCHED MUNCHES MUNDANE MUNGING MURDERS MURKIER MURKILY MURMURS MURRAIN MUSCATS MUSCLED MUSCLES
MUSETTE MUSEUMS MUSHERS MUSHIER MUSHING MUSICAL MUSINGS MUSKEGS MUSKETS MUSKIER MUSKIES MUSKRAT
MUSSELS MUSSIER MUSSING MUSTANG MUSTARD MUSTERS MUSTIER MUSTILY MUTABLE MUTABLY MUTAGEN MUTANTS
MUTATED MUTATES MUTTERS MUUMUUS MUZZILY MUZZLED MUZZLES MYRIADS MYRTLES MYSTERY MYSTICS MYSTIFY
NABBING NACELLE NAFFEST NAGGERS NAGGING NAGWARE NAILING NAIVELY NAIVEST NAIVETE NAIVETY NAKEDLY
NANNIES NANOBOT NAPALMS NAPHTHA NAPKINS NAPLESS NAPPERS NAPPIER NAPPIES NAPPING NARRATE NARROWS
NARWHAL NASALLY NASCENT NASTIER NASTILY NATIONS NATIVES NATTERS NATTIER NATTILY NATURAL NATURES
NAUGHTS NAUGHTY NAVVIES NEAREST NEARING NEATENS NEATEST NEBULAE NEBULAR NECKING NECKTIE NEEDFUL
NEEDIER NEEDING NEEDLED NEEDLES NEGATED NEGATES NEGLECT NEIGHED NEITHER NELSONS NEMESES NEMESIS
NEOCONS NEONATE NEPHEWS NERDIER NERVIER NERVING NERVOUS NESTING NESTLED NESTLES NETBALL NETBOOK
NETTERS NETTING NETTLED NETTLES NETWORK NEURONS NEUTERS NEUTRAL NEUTRON NEWBIES NEWBORN NEWLINE
NEWNESS NEWSBOY NEWSIER NEWSMAN NEWSMEN NEWTONS NEXUSES NIBBLED NIBBLER NIBBLES NICKELS NICKERS
NICKING NICKLES NIFTIER NIGGARD NIGGLED NIGGLER NIGGLES NIGHEST NIGHTIE NIGHTLY NIMBLER NIMRODS
NINEPIN NINNIES NIOBIUM NIPPERS NIPPIER NIPPING NIPPLES NIRVANA NITPICK NITRATE NITRITE NITWITS
NOBBLED NOBBLES NOBLEST NODDING NODDLES NODULAR NODULES NOGGINS NOISIER NOISILY NOISING NOISOME
NOMADIC NOMINAL NOMINEE NONACID NONAGES NONCOMS NONFOOD NONPLUS NONSKID NONSLIP NONSTOP NONUSER
NONZERO NOODLED NOODLES NOONDAY NORTHER NOSEBAG NOSEGAY NOSHERS NOSHING NOSIEST NOSTRIL NOSTRUM
NOTABLE NOTABLY NOTATED NOTATES NOTCHED NOTCHES NOTELET NOTEPAD NOTHING NOTICED NOTICES NOTIONS
NOTWORK NOUGATS NOUGHTS NOURISH NOVELLA NOVELTY NOVENAS NOVICES NOWHERE NOXIOUS NOZZLES NUANCED
NUANCES NUBBIER NUBBINS NUCLEAR NUCLEIC NUCLEON NUCLEUS NUDGING NUDISTS NUGGETS NULLIFY NULLITY
NUMBERS NUMBEST NUMBING NUMERAL NUMERIC NUNCIOS NUNNERY NUPTIAL NURSERS NURSERY NURSING NURTURE
NUTCASE NUTMEAT NUTMEGS NUTPICK NUTRIAS NUTTERS NUTTIER NUTTING NUZZLED NUZZLER NUZZLES NYBBLES
NYMPHET NYMPHOS OARLOCK OARSMAN OARSMEN OATCAKE OATMEAL OBELISK OBESITY OBEYING OBJECTS OBLIGED
OBLIGES OBLIQUE OBLONGS OBLOQUY OBOISTS OBSCENE OBSCURE OBSEQUY OBSERVE OBTAINS OBTRUDE OBTUSER
OBVERSE OBVIATE OBVIOUS OCARINA OCCLUDE OCEANIC OCELOTS OCTAGON OCTANES OCTAVES OCTAVOS OCTOPUS
OCULARS OCULIST ODDBALL ODDMENT ODDNESS ODOROUS ODYSSEY OEDIPAL OEUVRES OFFBEAT OFFENCE OFFENDS
OFFENSE OFFERED OFFHAND OFFICER OFFICES OFFINGS OFFLINE OFFLOAD OFFSETS OFFSIDE OFTENER OGREISH
OILCANS OILIEST OILSKIN OINKING OKAYING OLDNESS OLDSTER OMELETS OMICRON OMINOUS OMITTED OMNIBUS
ONENESS ONEROUS ONESELF ONETIME ONGOING ONSHORE ONSTAGE OOZIEST OPACITY OPAQUED OPAQUER OPAQUES
OPENERS OPENEST OPENING OPERAND OPERATE OPIATES OPINING OPINION OPOSSUM OPPOSED OPPOSES OPPRESS
OPTICAL OPTIMAL OPTIMUM OPTIONS OPULENT ORACLES ORANGES ORATING ORATION ORATORS ORATORY ORBITAL
ORBITED ORBITER ORCHARD ORCHIDS ORDAINS ORDEALS ORDERED ORDERLY ORDINAL OREGANO ORGANDY ORGANIC
ORGANZA ORGASMS ORIENTS ORIFICE ORIGAMI ORIGINS ORIOLES ORISONS OROTUND ORPHANS ORRISES OSMOSIS
OSMOTIC OSPREYS OSTLERS OSTRICH OTTOMAN OUSTERS OUSTING OUTAGES OUTBACK OUTBIDS OUTCAST OUTCOME
OUTCROP OUTDOES OUTDONE OUTDOOR OUTDRAW OUTDREW OUTFACE OUTFALL OUTFITS OUTFLOW OUTGOES OUTGREW
OUTGROW OUTGUNS OUTHITS OUTINGS OUTLAID OUTLAST OUTLAWS OUTLAYS OUTLETS OUTLINE OUTLIVE OUTLOOK
OUTPACE OUTPLAY OUTPOST OUTPUTS OUTRACE OUTRAGE OUTRANK OUTRUNS OUTSELL OUTSETS OUTSIDE OUTSIZE
OUTSOLD OUTSTAY OUTTAKE OUTVOTE OUTWARD OUTWEAR OUTWITH OUTWITS OUTWORE OUTWORK OUTWORN OVARIAN
OVARIES OVATION OVERACT OVERAGE OVERALL OVERARM OVERATE OVERAWE OVERBID OVERBUY OVERDID OVERDUB
OVERDUE OVEREAT OVERFED OVERFLY OVERJOY OVERLAP OVERLAY OVERLIE OVERPAY OVERRAN OVERRUN OVERSAW
OVERSEA OVERSEE OVERTAX OVERTLY OVERUSE OVIDUCT OVULATE OXBLOOD OXCARTS OXFORDS OXIDANT OXIDIZE
OXTAILS OXYMORA OYSTERS PABULUM PACIEST PACIFIC PACKAGE PACKERS PACKETS PACKING PADDIES PADDING
PADDLED PADDLER PADDLES PADDOCK PADLOCK PAELLAS PAGEANT PAGEBOY PAGODAS PAILFUL PAINFUL PAINING
PAINTED PAINTER PAIRING PAISLEY PAJAMAS PALACES PALADIN PALATAL PALATES PALAVER PALAZZI PALAZZO
PALETTE PALFREY PALINGS PALLETS PALLING PALMATE PALMIER PALMING PALMIST PALMTOP PALPATE PALSIED
PALSIES PAMPERS PANACEA PANACHE PANAMAS PANCAKE PANDERS PANELED PANICKY PANNIER PANNING PANOPLY
PANSIES PANTHER PANTIES PANTING PAPAYAS PAPERED PAPERER PAPILLA PAPISTS PAPOOSE PAPPIES PAPRIKA
PAPYRUS PARABLE PARADED PARADER PARADES PARADOX PARAGON PARAPET PARASOL PARBOIL PARCELS PARCHED
PARCHES PARDNER PARDONS PARENTS PARESES PARESIS PARFAIT PARIAHS PARINGS PARKING PARKWAY PARLAYS
PARLEYS PARLORS PARLOUR PARLOUS PAROLED PAROLEE PAROLES PARQUET PARRIED PARRIES PARRING PARROTS
PARSECS PARSING PARSLEY PARSNIP PARSONS PARTAKE PARTIAL PARTIED PARTIES PARTING PARTNER PARTOOK
PARTWAY PARVENU PASCALS PASCHAL PASSAGE PASSELS PASSERS PASSING PASSION PASSIVE PASSKEY PASTELS
PASTERN PASTIER PASTIES PASTIME PASTING PASTORS PASTURE PATCHED PATCHES PATELLA PATENTS PATHWAY
PATIENT PATINAS PATRIOT PATROLS PATRONS PATROON PATSIES PATTERN PATTERS PATTIES PATTING PAUCITY
PAUNCHY PAUPERS PAUSING PAVINGS PAVLOVA PAWNING PAWPAWS PAYABLE PAYBACK PAYDAYS PAYLOAD PAYMENT
PAYOFFS PAYOUTS PAYROLL PAYSLIP PAYWALL PAYWARE PEACHES PEACOCK PEAFOWL PEAHENS PEAKING PEALING
PEANUTS PEARLED PEASANT PEATIER PEBBLED PEBBLES PECCARY PECKERS PECKING PECKISH PEDALED PEDALOS
PEDANTS PEDDLED PEDDLER PEDDLES PEDICAB PEEKING PEELERS PEELING PEEPERS PEEPING PEERAGE PEERESS
PEERING PEEVING PEEVISH PEEWEES PEEWITS PEGGING PELAGIC PELICAN PELLETS PELMETS PELTING PENALTY
PENANCE PENCILS PENDANT PENDENT PENDING PENGUIN PENISES PENNANT PENNIES PENNING PENNONS PENSION
PENSIVE PENUCHE PEONAGE PEONIES PEOPLED PEOPLES PEPPERS PEPPERY PEPPIER PEPPING PEPTICS PEPTIDE
PERCALE PERCENT PERCHED PERCHES PERFECT PERFIDY PERFORM PERFUME PERGOLA PERHAPS PERIGEE PERILED
PERINEA PERIODS PERIWIG PERJURE PERJURY PERKIER PERKILY PERKING PERMING PERMITS PERMUTE PERPLEX
PERSIST PERSONA PERSONS PERSPEX PERTAIN PERTEST PERTURB PERUKES PERUSAL PERUSED PERUSES PERVADE
PERVERT PESETAS PESKIER PESKILY PESSARY PESTERS PESTLED PESTLES PETALED PETARDS PETCOCK PETERED
PETIOLE PETITES PETRELS PETRIFY PETTIER PETTILY PETTING PETTISH PETUNIA PEWTERS PFENNIG PHAETON
PHALANX PHALLIC PHALLUS PHANTOM PHARAOH PHARYNX PHASING PHENOMS PHILTER PHILTRE PHISHED PHISHER
PHOBIAS PHOBICS PHOEBES PHOENIX PHONEME PHONICS PHONIED PHONIER PHONIES PHONING PHOTOED PHOTONS
PHRASAL PHRASED PHRASES PHYSICS PHYSIOS PIANIST PIANOLA PIASTER PIASTRE PIAZZAS PIBROCH PICADOR
PICANTE PICCOLO PICKERS PICKETS PICKIER PICKING PICKLED PICKLES PICKUPS PICNICS PICTURE PIDDLED
PIDDLES PIDGINS PIEBALD PIECING PIERCED PIERCES PIGEONS PIGGERY PIGGIER PIGGIES PIGGING PIGGISH
PIGLETS PIGMENT PIGPENS PIGSKIN PIGTAIL PILEUPS PILFERS PILGRIM PILINGS PILLAGE PILLARS PILLBOX
PILLING PILLION PILLOCK PILLORY PILLOWS PILOTED PIMENTO PIMPING PIMPLED PIMPLES PINATAS PINBALL
PINCERS PINCHED PINCHES PINGING PINHEAD PINHOLE PINIEST PINIONS PINKEST PINKEYE PINKIES PINKING
PINKISH PINNATE PINNIES PINNING PINYONS PIONEER PIOUSLY PIPETTE PIPPING PIPPINS PIQUANT PIQUING
PIRANHA PIRATED PIRATES PISMIRE PISSERS PISSING PISSOIR PISTILS PISTOLS PISTONS PITAPAT PITCHED
PITCHER PITCHES PITEOUS PITFALL PITHEAD PITHIER PITHILY PITIFUL PITTING PITYING PIVOTAL PIVOTED
PIZZAZZ PLACARD PLACATE PLACEBO PLACERS PLACING PLACKET PLAGUED PLAGUES PLAINER PLAINLY PLAINTS
PLAITED PLANERS PLANETS PLANING PLANKED PLANNED PLANNER PLANTAR PLANTED PLANTER PLAQUES PLASHED
PLASHES PLASTER PLASTIC PLATEAU PLATENS PLATING PLATOON PLATTED PLATTER PLAUDIT PLAYACT PLAYBOY
PLAYERS PLAYFUL PLAYING PLAYOFF PLAYPEN PLEADED PLEADER PLEASED PLEASES PLEATED PLECTRA PLEDGED
PLEDGES PLENARY PLENUMS PLEURAE PLIABLE PLIANCY PLIGHTS PLINTHS PLODDED PLODDER PLONKED PLONKER
PLOPPED PLOSIVE PLOTTED PLOTTER PLOVERS PLOWING PLOWMAN PLOWMEN PLUCKED PLUGGED PLUGINS PLUMAGE
PLUMBED PLUMBER PLUMIER PLUMING PLUMMER PLUMMET PLUMPED PLUMPER PLUMPLY PLUNDER PLUNGED PLUNGER
PLUNGES PLUNKED PLURALS PLUSHER PLUSHLY PLUVIAL PLYWOOD POACHED POACHER POACHES POCKETS POCKING
PODCAST PODDING PODIUMS POETESS POETICS POGROMS POINTED POINTER POISING POISONS POKIEST POLEAXE
POLECAT POLEMIC POLICED POLICES POLITER POLITIC POLKAED POLLACK POLLARD POLLING POLLUTE POLYGON
POLYMER POMADED POMADES POMMELS POMMIES POMPANO POMPOMS POMPOUS PONCHOS PONCING PONDERS PONGING
PONIARD PONTIFF PONTOON PONYING POOCHED POOCHES POODLES POOHING POOLING POOPING POORBOY POOREST
POPCORN POPGUNS POPLARS POPOVER POPPERS POPPETS POPPIES POPPING POPULAR PORCHES PORCINE PORGIES
PORKERS PORKIER PORKIES PORTAGE PORTALS PORTEND PORTENT PORTERS PORTICO PORTING PORTION PORTRAY
POSEURS POSHEST POSITED POSSESS POSSUMS POSTAGE POSTBAG POSTBOX POSTDOC POSTERS POSTIES POSTING
POSTMAN POSTMEN POSTURE POSTWAR POTABLE POTENCY POTFULS POTHEAD POTHERB POTHERS POTHOLE POTHOOK
POTIONS POTLUCK POTPIES POTSHOT POTTAGE POTTERS POTTERY POTTIER POTTIES POTTING POUCHED POUCHES
POUFFES POULTRY POUNCED POUNCES POUNDED POURING POUTERS POUTING POVERTY POWDERS POWDERY POWERED
POWWOWS PRAETOR PRAIRIE PRAISED PRAISES PRALINE PRANCED PRANCER PRANCES PRANGED PRATERS PRATING
PRATTLE PRAWNED PRAYERS PRAYING PREACHY PRECAST PRECEDE PRECEPT PRECISE PRECOOK PREDATE PREDAWN
PREDICT PREEMIE PREEMPT PREENED PREFABS PREFACE PREFECT PREFERS PREFORM PREGAME PREHEAT PRELACY
PRELATE PRELIMS PRELUDE PREMEDS PREMIER PREMISE PREMIUM PRENUPS PREPAID PREPARE PREPAYS PREPPED
PREPUCE PREQUEL PRESAGE PRESENT PRESETS PRESIDE PRESORT PRESSED PRESSER PRESSES PRESSIE PRESTOS
PRESUME PRETEEN PRETEND PRETERM PRETEST PRETEXT PRETZEL PREVAIL PREVENT PREVIEW PREYING PREZZIE
PRIAPIC PRICIER PRICING PRICKED PRICKER PRICKLE PRICKLY PRIDING PRIESTS PRIMACY PRIMARY PRIMATE
PRIMERS PRIMING PRIMMER PRIMPED PRIMULA PRINCES PRINTED PRINTER PRISONS PRITHEE PRIVACY PRIVATE
PRIVETS PRIVIER PRIVIES PRIVILY PRIZING PROBATE PROBING PROBITY PROBLEM PROCEED PROCESS PROCTOR
PROCURE PRODDED PRODIGY PRODUCE PRODUCT PROFANE PROFESS PROFFER PROFILE PROFITS PROFUSE PROGENY
PROGRAM PROJECT PROLONG PROMISE PROMOTE PROMPTS PRONGED PRONOUN PROOFED PROPANE PROPELS PROPHET
PROPOSE PROPPED PRORATE PROSAIC PROSIER PROSODY PROSPER PROTEAN PROTECT PROTEGE PROTEIN PROTEST
PROTONS PROUDER PROUDLY PROVERB PROVIDE PROVING PROVISO PROVOKE PROVOST PROWESS PROWLED PROWLER
PROXIES PRUDENT PRUDERY PRUDISH PRUNERS PRUNING PSEUDOS PSYCHED PSYCHES PSYCHIC PSYCHOS PUBERTY
PUBLISH PUCKERS PUCKISH PUDDING PUDDLED PUDDLES PUDENDA PUDGIER PUEBLOS PUERILE PUFFERS PUFFIER
PUFFING PUFFINS PULLERS PULLETS PULLEYS PULLING PULLOUT PULPIER PULPING PULPITS PULSARS PULSATE
PULSING PUMICES PUMMELS PUMPERS PUMPING PUMPKIN PUNCHED PUNCHER PUNCHES PUNDITS PUNGENT PUNIEST
PUNKEST PUNNETS PUNNING PUNSTER PUNTERS PUNTING PUPATED PUPATES PUPPETS PUPPIES PUPPING PURGERS
PURGING PURINES PURISTS PURITAN PURLIEU PURLING PURLOIN PURPLER PURPLES PURPORT PURPOSE PURRING
PURSERS PURSING PURSUED PURSUER PURSUES PURSUIT PURVEYS PURVIEW PUSHERS PUSHIER PUSHILY PUSHING
PUSHPIN PUSSIER PUSSIES PUSTULE PUTOUTS PUTREFY PUTTEES PUTTERS PUTTIED PUTTIES PUTTING PUZZLED
PUZZLER PUZZLES PYGMIES PYJAMAS PYLORIC PYLORUS PYRAMID PYRITES PYTHONS QUACKED QUAFFED QUAHOGS
QUAILED QUAKING QUALIFY QUALITY QUANGOS QUANTUM QUARREL QUARTER QUARTET QUARTOS QUASARS QUASHED
QUASHES QUAVERS QUAVERY QUEENED QUEENLY QUEERED QUEERER QUEERLY QUELLED QUERIED QUERIES QUESTED
QUEUING QUIBBLE QUICHES QUICKEN QUICKER QUICKIE QUICKLY QUIETED QUIETEN QUIETER QUIETLY QUIETUS
QUILTED QUILTER QUINCES QUININE QUINTET QUIPPED QUIRKED QUITTER QUIVERS QUIVERY QUIZZED QUIZZER
QUIZZES QUOITED QUONDAM QUORATE QUORUMS QUOTING RABBETS RABBITS RABBLES RABIDLY RACCOON RACEMES
RACEWAY RACIEST RACISTS RACKETS RACKING RACQUET RADDLED RADIALS RADIANT RADIATE RADICAL RADIOED
RAFFISH RAFFLED RAFFLES RAFTERS RAFTING RAGGEDY RAGGING RAGLANS RAGOUTS RAGTAGS RAGTIME RAGWEED
RAGWORT RAIDERS RAIDING RAILING RAILWAY RAIMENT RAINBOW RAINIER RAINING RAISERS RAISING RAISINS
RALLIED RALLIES RAMBLED RAMBLER RAMBLES RAMEKIN RAMJETS RAMMING RAMPAGE RAMPANT RAMPART RAMRODS
RANCHED RANCHER RANCHES RANCOUR RANDIER RANDOMS RANGERS RANGIER RANGING RANKEST RANKING RANKLED
RANKLES RANSACK RANSOMS RANTERS RANTING RAPIDER RAPIDLY RAPIERS RAPISTS RAPPELS RAPPERS RAPPING
RAPPORT RAPTORS RAPTURE RAREBIT RASCALS RASHERS RASHEST RASPIER RASPING RATBAGS RATCHET RATINGS
RATIONS RATLIKE RATLINE RATTANS RATTERS RATTIER RATTING RATTLED RATTLER RATTLES RATTRAP RAUCOUS
RAUNCHY RAVAGED RAVAGER RAVAGES RAVELED RAVENED RAVINES RAVINGS RAVIOLI RAWHIDE RAWNESS RAZZING
REACHED REACHES REACTED REACTOR READERS READIED READIER READIES READILY READING READMIT READOPT
READOUT REAGENT REALEST REALIGN REALISM REALIST REALITY REALIZE REAMERS REAMING REAPERS REAPING
REAPPLY REARING REARMED REASONS REBATED REBATES REBINDS REBIRTH REBOILS REBOOTS REBOUND REBUFFS
REBUILD REBUILT REBUKED REBUKES REBUSES RECALLS RECANTS RECASTS RECEDED RECEDES RECEIPT RECEIVE
RECHECK RECIPES RECITAL RECITED RECITER RECITES RECKONS RECLAIM RECLINE RECLUSE RECOILS RECOLOR
RECOOKS RECORDS RECOUNT RECOUPS RECOVER RECROSS RECRUIT RECTIFY RECTORS RECTORY RECTUMS RECYCLE
REDACTS REDBIRD REDCAPS REDCOAT REDDENS REDDEST REDDISH REDEEMS REDHEAD REDIALS REDNECK REDNESS
REDOING REDOUBT REDOUND REDRAFT REDRAWN REDRAWS REDRESS REDUCED REDUCER REDUCES REDWOOD REEDIER
REEDITS REEFERS REEFING REEKING REELECT REELING REENACT REENTER REENTRY REEQUIP REEVING REFACED
REFACES REFEREE REFFING REFILED REFILES REFILLS REFINED REFINER REFINES REFLATE REFLECT REFOCUS
REFOLDS REFORGE REFORMS REFRACT REFRAIN REFRESH REFROZE REFUELS REFUGEE REFUGES REFUNDS REFUSAL
REFUSED REFUSES REFUTED REFUTER REFUTES REGAINS REGALED REGALES REGALIA REGALLY REGARDS REGATTA
REGENCY REGENTS REGEXPS REGIMEN REGIMES REGIONS REGNANT REGRADE REGRESS REGRETS REGRIND REGROUP
REGROWN REGROWS REGULAR REHANGS REHEARD REHEARS REHEATS REHIRED REHIRES REHOUSE REIGNED REINING
REISSUE REJECTS REJOICE REJOINS REJUDGE RELABEL RELAPSE RELATED RELATER RELATES RELAXED RELAXER
RELAXES RELAYED RELEARN RELEASE RELENTS RELIANT RELIEFS RELIEVE RELIGHT RELINED RELINES RELISTS
RELIVED RELIVES RELOADS RELYING REMAINS REMAKES REMANDS REMARKS REMARRY REMATCH REMELTS REMINDS
REMIXED REMIXES REMNANT REMODEL REMOLDS REMORSE REMOTER REMOTES REMOULD REMOUNT REMOVAL REMOVED
REMOVER REMOVES RENAMED RENAMES RENDERS RENDING RENEGED RENEGER RENEGES RENEWAL RENEWED RENTALS
RENTERS RENTING REOCCUR REOPENS REORDER REORGED REPACKS REPAINT REPAIRS REPASTS REPAVED REPAVES
REPEALS REPEATS REPENTS REPINED REPINES REPLACE REPLANT REPLAYS REPLETE REPLICA REPLIED REPLIES
REPORTS REPOSED REPOSES REPRESS REPRICE REPRINT REPRISE REPROOF REPROVE REPTILE REPULSE REPUTED
REPUTES REQUEST REQUIEM REQUIRE REQUITE REREADS REROUTE RESALES RESCIND RESCUED RESCUER RESCUES
RESEALS RESEEDS RESELLS RESENTS RESERVE RESEWED RESHAPE RESHIPS RESIDED RESIDES RESIDUA RESIDUE
RESIGNS RESISTS RESOLED RESOLES RESOLVE RESORTS RESOUND RESOWED RESPECT RESPELL RESPIRE RESPITE
RESPOND RESPRAY RESTAFF RESTART RESTATE RESTFUL RESTING RESTIVE RESTOCK RESTORE RESTUDY RESTYLE
RESULTS RESUMED RESUMES RETAILS RETAINS RETAKEN RETAKES RETCHED RETCHES RETEACH RETELLS RETESTS
RETHINK RETINAL RETINAS RETINUE RETIRED RETIREE RETIRES RETOOLS RETORTS RETOUCH RETRACE RETRACT
RETRAIN RETREAD RETREAT RETRIAL RETRIED RETRIES RETSINA RETURNS RETYING RETYPED RETYPES REUNIFY
REUNION REUNITE REUSING REVALUE REVAMPS REVEALS REVELED REVELER REVELRY REVENGE REVENUE REVERED
REVERES REVERIE REVERSE REVERTS REVIEWS REVILED REVILER REVILES REVISED REVISER REVISES REVISIT
REVIVAL REVIVED REVIVES REVOKED REVOKES REVOLTS REVOLVE REVVING REWARDS REWARMS REWEAVE REWEIGH
REWINDS REWIRED REWIRES REWORDS REWORKS REWOUND REWOVEN REWRITE REWROTE REZONED REZONES RHENIUM
RHIZOME RHODIUM RHOMBUS RHUBARB RHYMERS RHYMING RHYTHMS RIBBERS RIBBING RIBBONS RICHEST RICKETS
RICKETY RICKING RICOTTA RIDDING RIDDLED RIDDLES RIDGING RIFFING RIFFLED RIFFLES RIFLERS RIFLING
RIFTING RIGGERS RIGGING RIGHTED RIGHTER RIGHTLY RIGIDLY RIGOURS RIMLESS RIMMING RINGERS RINGGIT
RINGING RINGLET RINSING RIOTERS RIOTING RIOTOUS RIPCORD RIPENED RIPOFFS RIPOSTE RIPPERS RIPPING
RIPPLED RIPPLES RIPSAWS RIPTIDE RISIBLE RISINGS RISKIER RISKILY RISKING RISOTTO RISSOLE RITUALS
RITZIER RIVALED RIVALRY RIVETED RIVETER RIVIERA RIVULET ROACHED ROACHES ROADBED ROADIES ROADWAY
ROAMERS ROAMING ROARERS ROARING ROASTED ROASTER ROBBERS ROBBERY ROBBING ROBOTIC ROCKERS ROCKERY
ROCKETS ROCKIER ROCKING RODENTS ROEBUCK ROGERED ROGUERY ROGUISH ROILING ROISTER ROLLERS ROLLICK
ROLLING ROLLMOP ROMAINE ROMANCE ROMPERS ROMPING ROOFERS ROOFING ROOFTOP ROOKERY ROOKIES ROOKING
ROOMERS ROOMFUL ROOMIER ROOMING ROOSTED ROOSTER ROOTERS ROOTING ROOTLET ROPIEST ROSEATE ROSEBUD
ROSETTE ROSIEST ROSINED ROSTERS ROSTRUM ROTATED ROTATES ROTTERS ROTTING ROTUNDA ROUBLES ROUGHED
ROUGHEN ROUGHER ROUGHLY ROUGING ROUNDED ROUNDEL ROUNDER ROUNDLY ROUNDUP ROUSING ROUSTED ROUTERS
ROUTINE ROUTING ROWBOAT ROWDIER ROWDIES ROWDILY ROWELED ROWLOCK ROYALLY ROYALTY RUBATOS RUBBERS
RUBBERY RUBBING RUBBISH RUBDOWN RUBELLA RUBIEST RUBRICS RUCKING RUDDERS RUDDIER RUFFIAN RUFFING
RUFFLED RUFFLES RUGRATS RUINING RUINOUS RULINGS RUMBAED RUMBLED RUMBLES RUMMAGE RUMMEST RUMORED
RUMOURS RUMPLED RUMPLES RUNAWAY RUNDOWN RUNLETS RUNNELS RUNNERS RUNNIER RUNNING RUNOFFS RUNTIER
RUNWAYS RUPIAHS RUPTURE RUSHERS RUSHING RUSSETS RUSTICS RUSTIER RUSTING RUSTLED RUSTLER RUSTLES
RUTTIER RUTTING SACHEMS SACHETS SACKFUL SACKING SADDENS SADDEST SADDLED SADDLER SADDLES SADISTS
SADNESS SAFARIS SAFFRON SAGGIER SAGGING SAGUARO SAILING SAILORS SAINTED SAINTLY SALAAMS SALABLE
SALAMIS SALIENT SALINES SALLIED SALLIES SALMONS SALOONS SALTBOX SALTEST SALTIER SALTINE SALTING
SALUTED SALUTES SALVAGE SALVERS SALVING SAMBAED SAMOSAS SAMOVAR SAMPANS SAMPLED SAMPLER SAMPLES
SAMURAI SANCTUM SANDALS SANDBAG SANDBAR SANDBOX SANDERS SANDHOG SANDIER SANDING SANDLOT SANDMAN
SANDMEN SANDPIT SANGRIA SAPIENS SAPIENT SAPLESS SAPLING SAPPERS SAPPIER SAPPING SAPWOOD SARCASM
SARCOMA SARDINE SARNIES SARONGS SASHAYS SASSIER SASSING SATANIC SATCHEL SATIATE SATIETY SATIRES
SATIRIC SATISFY SATRAPS SATSUMA SATYRIC SAUCERS SAUCIER SAUCILY SAUCING SAUNAED SAUNTER SAURIAN
SAUSAGE SAUTEED SAVABLE SAVAGED SAVAGER SAVAGES SAVANNA SAVANTS SAVINGS SAVIORS SAVIOUR SAVORED
SAVOURS SAVOURY SAVVIED SAVVIER SAVVIES SAWBUCK SAWDUST SAWMILL SAWYERS SAYINGS SCABBED SCABIES
SCAGGED SCALARS SCALDED SCALENE SCALIER SCALING SCALLOP SCALPED SCALPEL SCALPER SCAMMED SCAMMER
SCAMPER SCANDAL SCANNED SCANNER SCANTED SCANTER SCANTLY SCAPULA SCARABS SCARCER SCARFED SCARIER
SCARIFY SCARILY SCARING SCARLET SCARPED SCARPER SCARRED SCARVES SCATTED SCATTER SCENERY SCENTED
SCEPTER SCEPTRE SCHEMED SCHEMER SCHEMES SCHERZO SCHISMS SCHIZOS SCHLEPS SCHLOCK SCHMOES SCHMUCK
SCHNOOK SCHOLAR SCHOOLS SCIATIC SCIENCE SCISSOR SCOFFED SCOFFER SCOLDED SCONCES SCOOPED SCOOTED
SCOOTER SCOPING SCORERS SCORING SCORNED SCORNER SCOTCHS SCOURED SCOURER SCOURGE SCOUTED SCOUTER
SCOWLED SCRAGGY SCRAPED SCRAPER SCRAPES SCRAPIE SCRAPPY SCRATCH SCRAWLS SCRAWLY SCRAWNY SCREAMS
SCREECH SCREEDS SCREENS SCREWED SCRIBAL SCRIBES SCRIMPS SCRIPTS SCROLLS SCROOGE SCROTAL SCROTUM
SCRUBBY SCRUFFS SCRUFFY SCRUMPS SCRUMPY SCRUNCH SCRUPLE SCUBAED SCUDDED SCUFFED SCUFFLE SCULLED
SCULLER SCULPTS SCUMBAG SCUMMED SCUPPER SCUTTLE SCYTHED SCYTHES SEABEDS SEABIRD SEAFOOD SEAGULL
SEALANT SEALERS SEALING SEAMIER SEAMING SEANCES SEAPORT SEARING SEASICK SEASIDE SEASONS SEATING
SEAWALL SEAWARD SEAWAYS SEAWEED SECANTS SECEDED SECEDES SECLUDE SECONDS SECRECY SECRETE SECRETS
SECTARY SECTION SECTORS SECULAR SECURED SECURER SECURES SEDATED SEDATER SEDATES SEDUCED SEDUCER
SEDUCES SEEDBED SEEDERS SEEDIER SEEDING SEEDPOD SEEINGS SEEKERS SEEKING SEEMING SEEPAGE SEEPING
SEESAWS SEETHED SEETHES SEGMENT SEGUING SEINERS SEINING SEISMIC SEIZING SEIZURE SELECTS SELFIES
SELFISH SELLERS SELLING SELLOFF SELLOUT SELTZER SELVAGE SEMINAL SEMINAR SEMIPRO SENATES SENATOR
SENDERS SENDING SENDOFF SENIORS SENORAS SENSING SENSORS SENSORY SENSUAL SEPTETS SEQUELS SEQUINS
SEQUOIA SERAPES SERAPHS SERENER SERFDOM SERIALS SERIOUS SERMONS SERPENT SERRATE SERRIED SERVANT
SERVERS SERVERY SERVICE SERVILE SERVING SESAMES SESSION SETBACK SETTEES SETTERS SETTING SETTLED
SETTLER SETTLES SEVENTH SEVENTY SEVERAL SEVERED SEVERER SEXIEST SEXISTS SEXLESS SEXPOTS SEXTANT
SEXTETS SEXTING SEXTONS SHACKED SHACKLE SHADIER SHADILY SHADING SHADOWS SHADOWY SHAFTED SHAGGED
SHAKERS SHAKEUP SHAKIER SHAKILY SHAKING SHALLOT SHALLOW SHAMANS SHAMBLE SHAMING SHAMMED SHAMPOO
SHAPELY SHAPING SHARERS SHARIAH SHARING SHARKED SHARPED SHARPEN SHARPER SHARPIE SHARPLY SHATTER
SHAVERS SHAVING SHEARED SHEARER SHEATHE SHEATHS SHEAVED SHEAVES SHEBANG SHEBEEN SHEERED SHEERER
SHEIKHS SHEILAS SHEKELS SHELLAC SHELLED SHELLER SHELTER SHELVED SHELVES SHERBET SHERIFF SHEWING
SHIATSU SHIELDS SHIFTED SHILLED SHIMMED SHIMMER SHINDIG SHINERS SHINGLE SHINIER SHINING SHINNED
SHIPPED SHIPPER SHIRKED SHIRKER SHIRRED SHIRTED SHIVERS SHIVERY SHOALED SHOCKED SHOCKER SHOEING
SHOGUNS SHOOING SHOOTER SHOPPED SHOPPER SHOPPES SHORING SHORTED SHORTEN SHORTER SHORTLY SHOTGUN
SHOUTED SHOUTER SHOVELS SHOVING SHOWBIZ SHOWERS SHOWERY SHOWIER SHOWILY SHOWING SHOWMAN SHOWMEN
SHOWOFF SHRIEKS SHRIKES SHRILLS SHRILLY SHRIMPS SHRINES SHRINKS SHRIVED SHRIVEL SHRIVEN SHRIVES
SHROUDS SHRUBBY SHTICKS SHUCKED SHUDDER SHUFFLE SHUNNED SHUNTED SHUSHED SHUSHES SHUTEYE SHUTOFF
SHUTOUT SHUTTER SHUTTLE SHYNESS SHYSTER SIBLING SICCING SICKBAY SICKBED SICKENS SICKEST SICKIES
SICKING SICKISH SICKLES SICKOUT SIDEARM SIDEBAR SIDECAR SIDEMAN SIDEMEN SIDINGS SIDLING SIERRAS
SIESTAS SIEVING SIFTERS SIFTING SIGHING SIGHTED SIGHTLY SIGNAGE SIGNALS SIGNERS SIGNETS SIGNIFY
SIGNING SIGNORA SIGNORE SIGNORI SIGNORS SILENCE SILENTS SILICON SILKIER SILKILY SILLIER SILLIES
SILTIER SILTING SILVERS SILVERY SIMIANS SIMILAR SIMILES SIMMERS SIMPERS SIMPLER SIMPLEX SINCERE
SINGERS SINGING SINGLED SINGLES SINGLET SINKERS SINKING SINLESS SINNERS SINNING SINUOUS SINUSES
SIPHONS SIPPERS SIPPING SIRLOIN SIROCCO SISSIER SISSIES SISTERS SITCOMS SITTERS SITTING SITUATE
SIXFOLD SIXTEEN SIXTIES SIZABLE SIZZLED SIZZLER SIZZLES SKATERS SKATING SKEETER SKEPTIC SKETCHY
SKEWERS SKEWING SKIBOBS SKIDDED SKIDPAN SKIFFLE SKILLED SKILLET SKIMMED SKIMMER SKIMPED SKINFUL
SKINNED SKIPPED SKIPPER SKIRTED SKITTER SKITTLE SKIVERS SKIVING SKULKED SKULKER SKUNKED SKYCAPS
SKYDIVE SKYJACK SKYLARK SKYLINE SKYWARD SLABBED SLACKED SLACKEN SLACKER SLACKLY SLAGGED SLAKING
SLALOMS SLAMMED SLAMMER SLANDER SLANTED SLAPPED SLAPPER SLASHED SLASHER SLASHES SLATHER SLATING
SLATTED SLAVERS SLAVERY SLAVING SLAVISH SLAYERS SLAYING SLEAZES SLEDDED SLEDDER SLEDGED SLEDGES
SLEEKED SLEEKER SLEEKLY SLEEPER SLEETED SLEEVED SLEEVES SLEIGHS SLEIGHT SLENDER SLEUTHS SLEWING
SLICERS SLICING SLICKED SLICKER SLICKLY SLIDERS SLIDING SLIGHTS SLIMIER SLIMMED SLIMMER SLIPPED
SLIPPER SLIPWAY SLITHER SLITTER SLIVERS SLOBBED SLOBBER SLOGANS SLOGGED SLOPING SLOPPED SLOSHED
SLOSHES SLOTTED SLOUCHY SLOUGHS SLOVENS SLOWEST SLOWING SLUGGED SLUGGER SLUICED SLUICES SLUMBER
SLUMDOG SLUMMED SLUMMER SLUMPED SLURPED SLURRED SLYNESS SMACKED SMACKER SMALLER SMARTED SMARTEN
SMARTER SMARTLY SMASHED SMASHER SMASHES SMASHUP SMEARED SMELLED SMELTED SMELTER SMIDGEN SMILEYS
SMILING SMIRKED SMITING SMITTEN SMOCKED SMOKERS SMOKIER SMOKING SMOLDER SMOOCHY SMOOTHS SMOTHER
SMUDGED SMUDGES SMUGGER SMUGGLE SNACKED SNAFFLE SNAGGED SNAILED SNAKIER SNAKING SNAPPED SNAPPER
SNARFED SNARING SNARLED SNEAKED SNEAKER SNEERED SNEEZED SNEEZES SNICKED SNICKER SNIDELY SNIDEST
SNIFFED SNIFFER SNIFFLE SNIFTER SNIPERS SNIPING SNIPPED SNIPPET SNIVELS SNOGGED SNOOKER SNOOPED
SNOOPER SNOOZED SNOOZES SNORERS SNORING SNORKEL SNORTED SNORTER SNOWIER SNOWING SNOWMAN SNOWMEN
SNUBBED SNUFFED SNUFFER SNUFFLE SNUFFLY SNUGGED SNUGGER SNUGGLE SOAKING SOAPBOX SOAPIER SOAPING
SOARING SOBBING SOBERED SOBERER SOBERLY SOCIALS SOCIETY SOCKETS SOCKEYE SOCKING SODDING SOFTENS
SOFTEST SOFTIES SOGGIER SOGGILY SOIGNEE SOILING SOIREES SOJOURN SOLACED SOLACES SOLARIA SOLDERS
SOLDIER SOLICIT SOLIDER SOLIDLY SOLIDUS SOLOING SOLOIST SOLUBLE SOLUTES SOLVENT SOLVERS SOLVING
SOMATIC SOMEDAY SOMEHOW SOMEONE SOMEWAY SONATAS SONNETS SONNIES SOONEST SOOTHED SOOTHER SOOTHES
SOOTIER SOPHISM SOPHIST SOPPIER SOPPING SOPRANO SORBETS SORCERY SORGHUM SORRELS SORRIER SORRILY
SORROWS SORTERS SORTIED SORTIES SORTING SOTTISH SOUFFLE SOUGHED SOULFUL SOUNDED SOUNDER SOUNDLY
SOUPCON SOUPIER SOUPING SOURCED SOURCES SOUREST SOURING SOURISH SOUSING SOVIETS SOYBEAN SOZZLED
SPACERS SPACIAL SPACIER SPACING SPADING SPAMMED SPAMMER SPANDEX SPANGLE SPANGLY SPANIEL SPANKED
SPANNED SPANNER SPARELY SPAREST SPARING SPARKED SPARKLE SPARKLY SPARRED SPARROW SPARSER SPARTAN
SPATHES SPATIAL SPATTED SPATTER SPATULA SPAWNED SPAYING SPEAKER SPEARED SPECIAL SPECIES SPECIFY
SPECKED SPECKLE SPECTER SPECTRA SPECTRE SPEEDER SPEEDUP SPELLED SPELLER SPENDER SPEWERS SPEWING
SPHERES SPICIER SPICILY SPICING SPICULE SPIDERS SPIDERY SPIELED SPIFFED SPIGOTS SPIKIER SPIKING
SPILLED SPINACH SPINALS SPINDLE SPINDLY SPINETS SPINIER SPINNER SPINNEY SPIRALS SPIREAS SPIRITS
SPITING SPITTED SPITTLE SPLASHY SPLAYED SPLEENS SPLICED SPLICER SPLICES SPLIFFS SPLINES SPLINTS
SPLODGE SPLOTCH SPLURGE SPOILED SPOILER SPONGED SPONGER SPONGES SPONSOR SPOOFED SPOOKED SPOOLED
SPOONED SPOORED SPORING SPORRAN SPORTED SPOTLIT SPOTTED SPOTTER SPOUSAL SPOUSES SPOUTED SPRAINS
SPRAWLS SPRAYED SPRAYER SPREADS SPRIEST SPRINGS SPRINGY SPRINTS SPRITES SPROUTS SPRUCED SPRUCER
SPRUCES SPUMING SPUMONI SPURNED SPURRED SPURTED SPUTNIK SPUTTER SPYWARE SQUALID SQUALLS SQUALLY
SQUALOR SQUARED SQUARER SQUARES SQUASHY SQUAWKS SQUEAKS SQUEAKY SQUEALS SQUEEZE SQUELCH SQUIDGY
SQUIFFY SQUINTS SQUIRED SQUIRES SQUIRMS SQUIRMY SQUIRTS SQUISHY STABBED STABBER STABLED STABLER
STABLES STACKED STADIUM STAFFED STAFFER STAGGER STAGIER STAGING STAIDER STAIDLY STAINED STAKING
STALEST STALING STALKED STALKER STALLED STAMENS STAMINA STAMMER STAMPED STAMPER STANCES STANDBY
STANDEE STANDER STANZAS STAPLED STAPLER STAPLES STARCHY STARDOM STARERS STARING STARKER STARKLY
STARLET STARLIT STARRED STARTED STARTER STARTLE STARTUP STARVED STARVES STASHED STASHES STATELY
STATICS STATING STATION STATUES STATURE STATUTE STAUNCH STAVING STAYERS STAYING STEALTH STEAMED
STEAMER STEELED STEEPED STEEPEN STEEPER STEEPLE STEEPLY STEERED STELLAR STEMMED STENCIL STEPDAD
STEPMOM STEPPED STEPPER STEPPES STEPSON STEREOS STERILE STERNER STERNLY STERNUM STEROID STETSON
STETTED STEWARD STEWING STICKER STICKUP STIFFED STIFFEN STIFFER STIFFLY STIFLED STIFLES STIGMAS
STILLED STILLER STILTED STIMULI STINGER STINKER STINTED STIPEND STIPPLE STIRRED STIRRER STIRRUP
STOCKED STOGIES STOICAL STOKERS STOKING STOLONS STOMACH STOMPED STONERS STONIER STONILY STONING
STOOGES STOOPED STOPGAP STOPPED STOPPER STOPPLE STORAGE STOREYS STORIED STORIES STORING STORMED
STOUTER STOUTLY STOWAGE STOWING STRAFED STRAFES STRAINS STRAITS STRANDS STRANGE STRATUM STRATUS
STRAWED STRAYED STREAKS STREAKY STREAMS STREETS STRETCH STREWED STREWTH STRIDES STRIKER STRIKES
STRINGS STRINGY STRIPED STRIPES STRIPEY STRIVEN STRIVES STROBES STROKED STROKES STROLLS STROPHE
STROPPY STRUDEL STUBBED STUBBLE STUBBLY STUDDED STUDENT STUDIED STUDIES STUDIOS STUFFED STUMBLE
STUMPED STUNNED STUNNER STUNTED STUPEFY STUPIDS STUPORS STUTTER STYLING STYLISH STYLIST STYLIZE
STYMIED STYMIES STYPTIC SUASION SUAVELY SUAVEST SUAVITY SUBAQUA SUBAREA SUBBING SUBDUED SUBDUES
SUBHEAD SUBJECT SUBJOIN SUBLETS SUBLIME SUBMITS SUBORNS SUBPLOT SUBSETS SUBSIDE SUBSIDY SUBSIST
SUBSOIL SUBSUME SUBTEEN SUBTEND SUBTEXT SUBTLER SUBURBS SUBVERT SUBWAYS SUBZERO SUCCEED SUCCESS
SUCCORS SUCCOUR SUCCUBI SUCCUMB SUCKERS SUCKING SUCKLED SUCKLES SUCROSE SUCTION SUDSIER SUFFERS
SUFFICE SUFFUSE SUGARED SUGGEST SUICIDE SUITING SUITORS SULFATE SULFIDE SULFURS SULKIER SULKIES
SULKILY SULKING SULLIED SULLIES SULPHUR SULTANA SULTANS SUMMARY SUMMERS SUMMERY SUMMING SUMMITS
SUMMONS SUNBATH SUNBEAM SUNBEDS SUNBELT SUNBURN SUNDAES SUNDECK SUNDERS SUNDIAL SUNDOWN SUNFISH
SUNHATS SUNLAMP SUNLESS SUNNIER SUNNING SUNRISE SUNROOF SUNSETS SUNSPOT SUNTANS SUNTRAP SUPPERS
SUPPING SUPPLER SUPPORT SUPPOSE SUPREME SUPREMO SURFACE SURFEIT SURFERS SURFING SURGEON SURGERY
SURGING SURLIER SURMISE SURNAME SURPASS SURPLUS SURREAL SURREYS SURVEYS SURVIVE SUSPECT SUSPEND
SUSSING SUSTAIN SUTLERS SUTURED SUTURES SVELTER SWABBED SWADDLE SWAGGED SWAGGER SWALLOW SWAMPED
SWANKED SWANKER SWANNED SWAPPED SWARMED SWARTHY SWASHED SWASHES SWATHED SWATHES SWATTED SWATTER
SWAYING SWEARER SWEATED SWEATER SWEEPER SWEETEN SWEETER SWEETIE SWEETLY SWELLED SWELLER SWELTER
SWERVED SWERVES SWIFTER SWIFTLY SWIGGED SWILLED SWIMMER SWINDLE SWINGER SWINISH SWIPING SWIRLED
SWISHED SWISHER SWISHES SWIVELS SWIZZLE SWOLLEN SWOONED SWOOPED SWOTTED SYLPHIC SYMBOLS SYMPTOM
SYNAPSE SYNCING SYNCOPE SYNERGY SYNFUEL SYNONYM SYRINGE SYSTEMS SYSTOLE TABBIES TABBING TABLEAU
TABLETS TABLING TABLOID TABOOED TABULAR TACITLY TACKERS TACKIER TACKING TACKLED TACKLER TACKLES
TACTFUL TACTICS TACTILE TADPOLE TAFFETA TAFFIES TAGGERS TAGGING TAILING TAILORS TAINTED TAKEOFF
TAKEOUT TAKINGS TALENTS TALKERS TALKIER TALKIES TALKING TALLBOY TALLEST TALLIED TALLIER TALLIES
TALLISH TALLOWY TALLYHO TALUSES TAMABLE TAMALES TAMPERS TAMPING TAMPONS TANAGER TANBARK TANDEMS
TANGELO TANGENT TANGIER TANGLED TANGLES TANGOED TANKARD TANKERS TANKFUL TANKING TANNERS TANNERY
TANNEST TANNING TANTRUM TAPERED TAPIOCA TAPPERS TAPPETS TAPPING TAPROOM TAPROOT TARBALL TARDIER
TARDILY TARGETS TARIFFS TARMACS TARNISH TARPONS TARRIED TARRIER TARRIES TARRING TARSALS TARTANS
TARTARS TARTEST TARTING TASERED TASKING TASSELS TASTERS TASTIER TASTILY TASTING TATAMIS TATTERS
TATTIER TATTIES TATTING TATTLED TATTLER TATTLES TATTOOS TAUNTED TAUNTER TAUTENS TAUTEST TAVERNS
TAWNIER TAXABLE TAXICAB TAXIING TAXIWAY TEABAGS TEACAKE TEACHER TEACHES TEACUPS TEAMING TEAPOTS
TEARFUL TEARGAS TEARIER TEARING TEAROOM TEASELS TEASERS TEASING TEATIME TECHIES TEDDIES TEDIOUS
TEEMING TEENAGE TEENIER TEETERS TEETHED TEETHES TEKTITE TELEXED TELEXES TELLERS TELLIES TELLING
TEMBLOR TEMPERA TEMPERS TEMPEST TEMPING TEMPLES TEMPTED TEMPTER TEMPURA TENABLE TENABLY TENANCY
TENANTS TENDERS TENDING TENDONS TENDRIL TENFOLD TENNERS TENONED TENPINS TENSELY TENSEST TENSILE
TENSING TENSION TENSITY TENSORS TENTHLY TENTING TENUITY TENUOUS TENURED TENURES TEPIDLY TEQUILA
TERABIT TERBIUM TERMING TERMINI TERMITE TERNARY TERRACE TERRAIN TERRIER TERRIFY TERRINE TERRORS
TERSELY TERSEST TESTATE TESTERS TESTIER TESTIFY TESTILY TESTING TETANUS TETHERS TEXTILE TEXTING
TEXTUAL TEXTURE THALAMI THANKED THAWING THEATER THEATRE THEISTS THEOREM THERAPY THEREAT THEREBY
THEREIN THEREOF THEREON THERETO THERMAL THERMOS THICKEN THICKER THICKET THICKLY THICKOS THIEVED
THIEVES THIMBLE THINKER THINNED THINNER THIRDLY THIRSTS THIRSTY THISTLE THITHER THORIUM THOUGHT
THRALLS THREADS THREADY THREATS THRIFTS THRIFTY THRILLS THRIVED THRIVES THROATS THROATY THROMBI
THRONES THRONGS THROUGH THROWER THRUSTS THRUWAY THUDDED THULIUM THUMBED THUMPED THUNDER THWACKS
THWARTS THYMINE THYROID THYSELF TICKERS TICKETS TICKING TICKLED TICKLER TICKLES TIDALLY TIDBITS
TIDDLER TIDEWAY TIDIEST TIDINGS TIDYING TIEBACK TIEPINS TIFFING TIGHTEN TIGHTER TIGHTLY TIGRESS
TILLAGE TILLERS TILLING TILTING TIMBERS TIMBREL TIMBRES TIMEOUT TIMIDER TIMIDLY TIMINGS TIMOTHY
TIMPANI TINFOIL TINGING TINGLED TINGLES TINIEST TINKERS TINKLED TINKLES TINNIER TINNING TINSELS
TINTING TINTYPE TINWARE TIPPERS TIPPETS TIPPING TIPPLED TIPPLER TIPPLES TIPSIER TIPSILY TIPSTER
TIPTOED TIPTOES TIPTOPS TIRADES TIREDER TIREDLY TISSUES TITANIC TITCHES TITHERS TITHING TITLING
TITLIST TITMICE TITTERS TITTIES TITTLES TITULAR TIZZIES TOADIED TOADIES TOASTED TOASTER TOBACCO
TOCCATA TOCSINS TODDIES TODDLED TODDLER TODDLES TOECAPS TOEHOLD TOENAIL TOERAGS TOFFEES TOGGING
TOGGLED TOGGLES TOILERS TOILETS TOILING TOLLING TOLLWAY TOLUENE TOMBING TOMBOLA TOMBOYS TOMCATS
TOMTITS TONALLY TONEARM TONGING TONGUED TONGUES TONIEST TONIGHT TONNAGE TONSILS TONSURE TOOLBAR
TOOLBOX TOOLING TOOLKIT TOOTERS TOOTHED TOOTING TOOTLED TOOTLES TOOTSIE TOPAZES TOPCOAT TOPIARY
TOPICAL TOPKNOT TOPLESS TOPMAST TOPMOST TOPPERS TOPPING TOPPLED TOPPLES TOPSAIL TOPSIDE TOPSOIL
TOPSPIN TORCHED TORCHES TORMENT TORNADO TORPEDO TORQUED TORQUES TORRENT TORSION TORTONI TORTURE
TOSSERS TOSSING TOSSUPS TOTALED TOTALLY TOTEMIC TOTTERS TOTTING TOUCANS TOUCHED TOUCHES TOUGHED
TOUGHEN TOUGHER TOUGHIE TOUGHLY TOUPEES TOURING TOURISM TOURIST TOURNEY TOUSLED TOUSLES TOUTING
TOWARDS TOWBOAT TOWELED TOWERED TOWHEAD TOWHEES TOWLINE TOWNEES TOWNIES TOWPATH TOWROPE TOXEMIA
TOYBOYS TRACERS TRACERY TRACHEA TRACING TRACKED TRACKER TRACTOR TRADERS TRADING TRADUCE TRAFFIC
TRAGEDY TRAILED TRAILER TRAINED TRAINEE TRAINER TRAIPSE TRAITOR TRAMCAR TRAMMED TRAMMEL TRAMPED
TRAMPER TRAMPLE TRAMWAY TRANCES TRANCHE TRANSIT TRANSOM TRAPEZE TRAPPED TRAPPER TRASHED TRASHES
TRAUMAS TRAVAIL TRAVELS TRAWLED TRAWLER TREACLE TREACLY TREADLE TREASON TREATED TREBLED TREBLES
TREEING TREETOP TREFOIL TREKKED TREKKER TRELLIS TREMBLE TREMOLO TREMORS TRENDED TRESSES TRESTLE
TRIALED TRIBUNE TRIBUTE TRICEPS TRICKED TRICKLE TRIDENT TRIFLED TRIFLER TRIFLES TRIGGER TRILLED
TRILOGY TRIMMED TRIMMER TRINITY TRINKET TRIPLED TRIPLES TRIPLET TRIPLEX TRIPODS TRIPPED TRIPPER
TRIREME TRISECT TRITELY TRITEST TRITIUM TRIUMPH TRIVETS TRIVIAL TRIVIUM TROCHEE TRODDEN TROIKAS
TROLLED TROLLEY TROLLOP TROMPED TROOPED TROOPER TROPICS TROPISM TROTTED TROTTER TROUBLE TROUGHS
TROUNCE TROUPED TROUPER TROUPES TROUSER TROWELS TROWING TRUANCY TRUANTS TRUCKED TRUCKER TRUCKLE
TRUDGED TRUDGES TRUFFLE TRUISMS TRUMPED TRUMPET TRUNDLE TRUSSED TRUSSES TRUSTED TRUSTEE TRYOUTS
TRYSTED TSETSES TSUNAMI TUBBIER TUBFULS TUBULAR TUBULES TUCKERS TUCKING TUFTERS TUFTING TUGBOAT
TUGGING TUITION TUMBLED TUMBLER TUMBLES TUMBREL TUMMIES TUMOURS TUMULTS TUNDRAS TUNEFUL TUNEUPS
TUNNELS TUNNIES TURBANS TURBINE TURBOTS TUREENS TURFING TURKEYS TURMOIL TURNERS TURNING TURNIPS
TURNKEY TURNOFF TURNOUT TURRETS TURTLES TUSSLED TUSSLES TUSSOCK TUTORED TUTTING TUXEDOS TWADDLE
TWANGED TWEAKED TWEETED TWEETER TWELFTH TWELVES TWERKED TWIDDLE TWIDDLY TWIGGED TWILLED TWINERS
TWINGED TWINGES TWINING TWINKLE TWINKLY TWINNED TWINSET TWIRLED TWIRLER TWISTED TWISTER TWITCHY
TWITTED TWITTER TWOFERS TWOFOLD TWOSOME TYCOONS TYMPANI TYPESET TYPHOID TYPHOON TYPICAL TYPISTS
TYRANNY TYRANTS UFOLOGY UGLIEST UKULELE ULSTERS ULULATE UMBRAGE UMLAUTS UMPIRED UMPIRES UMPTEEN
UNAIDED UNALIKE UNARMED UNASKED UNAWARE UNBAKED UNBENDS UNBINDS UNBLOCK UNBOLTS UNBOSOM UNBOUND
UNBOWED UNCANNY UNCASED UNCHAIN UNCIVIL UNCLASP UNCLEAN UNCLEAR UNCLOAK UNCLOGS UNCOILS UNCORKS
UNCOUTH UNCOVER UNCROSS UNCTION UNCURED UNCURLS UNDATED UNDERGO UNDOING UNDRESS UNDYING UNEARTH
UNEATEN UNEQUAL UNFAZED UNFIXED UNFIXES UNFOLDS UNFROCK UNFROZE UNFUNNY UNFURLS UNGLUED UNGODLY
UNGUENT UNHANDS UNHANDY UNHAPPY UNHEARD UNHINGE UNHITCH UNHOOKS UNHORSE UNICORN UNIFIED UNIFIES
UNIFORM UNIQUER UNITARY UNITIES UNITING UNITIZE UNKEMPT UNKNOWN UNLACED UNLACES UNLADEN UNLATCH
UNLEARN UNLEASH UNLINED UNLOADS UNLOCKS UNLOOSE UNLOVED UNLUCKY UNMAKES UNMANLY UNMASKS UNMEANT
UNMIXED UNMORAL UNMOVED UNNAMED UNNERVE UNPACKS UNPAVED UNPICKS UNPLUGS UNQUIET UNQUOTE UNRATED
UNRAVEL UNREADY UNREELS UNRIPER UNROLLS UNSAFER UNSAVED UNSCREW UNSEALS UNSEATS UNSHORN UNSNAPS
UNSNARL UNSOUND UNSPENT UNSTOPS UNSTRAP UNSTUCK UNTAMED UNTRIED UNTRUER UNTRULY UNTRUTH UNTWIST
UNTYING UNUSUAL UNVEILS UNWAGED UNWINDS UNWISER UNWOUND UNWOVEN UNWRAPS UNYOKED UNYOKES UPBEATS
UPBRAID UPCHUCK UPDATED UPDATER UPDATES UPDRAFT UPENDED UPFRONT UPGRADE UPHILLS UPHOLDS UPLANDS
UPLIFTS UPLOADS UPRAISE UPREARS UPRIGHT UPRIVER UPROARS UPROOTS UPSCALE UPSHOTS UPSIDES UPSILON
UPSTAGE UPSTART UPSTATE UPSURGE UPSWING UPTAKES UPTEMPO UPTICKS UPTIGHT UPTREND UPTURNS UPWARDS
URANIUM URBANER URCHINS URETERS URETHRA URGENCY URINALS URINARY URINATE UROLOGY USELESS USHERED
USUALLY USURERS USURPED USURPER UTENSIL UTERINE UTILITY UTILIZE UTOPIAS UTTERED UTTERLY UVULARS
VACANCY VACATED VACATES VACCINE VACUITY VACUOLE VACUOUS VACUUMS VAGINAE VAGINAL VAGINAS VAGRANT
VAGUELY VAGUEST VAINEST VALANCE VALENCE VALENCY VALETED VALIANT VALIDLY VALISES VALLEYS VALUATE
VALUERS VALUING VALVING VAMOOSE VAMPING VAMPIRE VANDALS VANILLA VANNING VANTAGE VAPIDLY VAPOURS
VAQUERO VARIANT VARIATE VARIETY VARIOUS VARLETS VARMINT VARNISH VARSITY VARYING VASSALS VASTEST
VATTING VAULTED VAULTER VAUNTED VECTORS VEEJAYS VEERING VEGGIES VEGGING VEHICLE VEILING VEINING
VELOURS VELVETY VENALLY VENDING VENDORS VENEERS VENISON VENTING VENTRAL VENTURE VERANDA VERBALS
VERBENA VERBOSE VERDANT VERDICT VERDURE VERGERS VERGING VERIEST VERNIER VERRUCA VERSIFY VERSING
VERSION VERTIGO VESICLE VESPERS VESSELS VESTALS VESTIGE VESTING VETCHES VETERAN VETOING VETTING
VIADUCT VIBRANT VIBRATE VIBRATO VICEROY VICIOUS VICTIMS VICTORS VICTORY VICTUAL VICUNAS VIDEOED
VIEWERS VIEWING VIKINGS VILLAGE VILLAIN VILLEIN VINEGAR VINTAGE VINTNER VIOLATE VIOLENT VIOLETS
VIOLINS VIOLIST VIRGINS VIRGULE VIRTUAL VIRTUES VIRUSES VISAGES VISAING VISCERA VISCOSE VISCOUS
VISIBLE VISIBLY VISIONS VISITED VISITOR VISUALS VITALLY VITAMIN VITIATE VITRIFY VITRINE VITRIOL
VITTLES VIVARIA VIVIDER VIVIDLY VIZIERS VOCABLE VOCALIC VOCALLY VOGUISH VOICING VOIDING VOLCANO
VOLLEYS VOLTAGE VOLTAIC VOLUBLE VOLUBLY VOLUMES VOLUTES VOMITED VOODOOS VOUCHED VOUCHER VOUCHES
VOYAGED VOYAGER VOYAGES VOYEURS VULPINE VULTURE WABBITS WACKEST WACKIER WADDING WADDLED WADDLES
WAFFLED WAFFLER WAFFLES WAFTING WAGERED WAGERER WAGGERY WAGGING WAGGISH WAGGLED WAGGLES WAGONER
WAGTAIL WAILERS WAILING WAITERS WAITING WAIVERS WAIVING WAKEFUL WAKENED WAKINGS WALDOES WALKERS
WALKIES WALKING WALKOUT WALKWAY WALLABY WALLAHS WALLETS WALLEYE WALLIES WALLING WALLOPS WALLOWS
WALNUTS WALTZED WALTZER WALTZES WANDERS WANGLED WANGLER WANGLES WANNABE WANNESS WANNEST WANTING
WANTONS WAPITIS WARBLED WARBLER WARBLES WARDENS WARDERS WARDING WARFARE WARHEAD WARIEST WARLIKE
WARLOCK WARLORD WARMERS WARMEST WARMING WARMISH WARNING WARPATH WARPING WARRANT WARRENS WARRING
WARRIOR WARSHIP WARTHOG WARTIER WARTIME WASHERS WASHIER WASHING WASHOUT WASHRAG WASHTUB WASPISH
WASSAIL WASTAGE WASTERS WASTING WASTREL WATCHED WATCHER WATCHES WATERED WATTAGE WATTLED WATTLES
WAVELET WAVERED WAVERER WAVIEST WAXIEST WAXWING WAXWORK WAYBILL WAYLAID WAYLAYS WAYSIDE WAYWARD
WEAKENS WEAKEST WEALTHY WEANING WEAPONS WEARERS WEARIED WEARIER WEARIES WEARILY WEARING WEASELS
WEATHER WEAVERS WEAVING WEBBING WEBCAMS WEBCAST WEBFEET WEBFOOT WEBINAR WEBLOGS WEBPAGE WEBSITE
WEDDING WEDGIES WEDGING WEDLOCK WEEDERS WEEDIER WEEDING WEEKDAY WEEKEND WEENIER WEENIES WEENING
WEEPERS WEEPIER WEEPIES WEEPING WEEVILS WEIGHED WEIGHTS WEIGHTY WEIRDER WEIRDIE WEIRDLY WEIRDOS
WELCOME WELDERS WELDING WELFARE WELLIES WELLING WELSHED WELSHER WELSHES WELTERS WELTING WENCHES
WENDING WESTERN WETLAND WETNESS WETTERS WETTEST WETTING WETWARE WHACKED WHACKER WHALERS WHALING
WHAMMED WHARVES WHATNOT WHATSIT WHEATEN WHEEDLE WHEELED WHEELER WHEELIE WHEEZED WHEEZES WHELKED
WHELMED WHELPED WHEREAS WHEREAT WHEREBY WHEREIN WHEREOF WHEREON WHERETO WHETHER WHETTED WHIFFED
WHILING WHIMPER WHINERS WHINGED WHINGER WHINGES WHINIER WHINING WHIPPED WHIPPER WHIPPET WHIPSAW
WHIRLED WHIRRED WHISKED WHISKER WHISKEY WHISKYS WHISPER WHISTLE WHITENS WHITEST WHITEYS WHITHER
WHITING WHITISH WHITTLE WHIZKID WHIZZED WHIZZES WHOEVER WHOOPED WHOOPEE WHOOPER WHOPPED WHOPPER
WHORING WHORISH WHORLED WHUPPED WICKERS WICKETS WIDENED WIDENER WIDGETS WIDOWED WIDOWER WIELDED
WIELDER WIENERS WIENIES WIGGING WIGGLED WIGGLER WIGGLES WIGLETS WIGWAGS WIGWAMS WILDCAT WILDEST
WILIEST WILLFUL WILLIES WILLING WILLOWS WILLOWY WILTING WIMPIER WIMPING WIMPISH WIMPLED WIMPLES
WINCHED WINCHES WINCING WINDBAG WINDERS WINDIER WINDILY WINDING WINDOWS WINDROW WINDUPS WINGERS
WINGING WINGNUT WINGTIP WINIEST WINKERS WINKING WINKLED WINKLES WINNERS WINNING WINNOWS WINSOME
WINTERS WIRETAP WIRIEST WISEGUY WISHERS WISHFUL WISHING WISPIER WISTFUL WITCHED WITCHES WITHERS
WITHING WITHOUT WITLESS WITNESS WITTERS WITTIER WITTILY WITTING WIZARDS WIZENED WOBBLED WOBBLES
WOLFING WOLFISH WOLFRAM WOMANLY WOMBATS WOMBLES WONDERS WONKIER WOODCUT WOODIER WOODIES WOODING
WOODLOT WOODMAN WOODMEN WOOFERS WOOFING WOOLENS WOOLLEN WOOZIER WOOZILY WORDAGE WORDIER WORDILY
WORDING WORKDAY WORKERS WORKING WORKMAN WORKMEN WORKOUT WORKSHY WORKTOP WORKUPS WORLDLY WORMIER
WORMING WORRIED WORRIER WORRIES WORSENS WORSHIP WORSTED WOULDST WOUNDED WOUNDER WRACKED WRAITHS
WRANGLE WRAPPED WRAPPER WRASSES WREAKED WREATHE WREATHS WRECKED WRECKER WRESTED WRESTLE WRIGGLE
WRIGGLY WRIGHTS WRINGER WRINKLE WRINKLY WRITERS WRITHED WRITHES WRITING WRITTEN WRONGED WRONGER
WRONGLY WROUGHT WRYNESS WUSSIER WUSSIES XEROXED XEROXES YACHTED YAKKING YAMMERS YANKING YAPPING
YARDAGE YARDARM YARDMAN YARDMEN YASHMAK YAWNERS YAWNING YEARNED YELLING YELLOWS YELLOWY YELPING
YESHIVA YESSING YIELDED YIPPING YODELED YODELER YOGURTS YOUNGER YOWLING YTTRIUM YUCKIER YUKKING
YUMMIER YUPPIES YUPPIFY ZANIEST ZAPPERS ZAPPING ZEALOTS ZEALOUS ZENITHS ZEPHYRS ZEROING ZESTFUL
ZESTIER ZIGZAGS ZILLION ZINCKED ZINGERS ZINGIER ZINGING ZINNIAS ZIPPERS ZIPPIER ZIPPING ZIRCONS
ZITHERS ZLOTIES ZODIACS ZOMBIES ZONALLY ZOOLOGY ZOOMING ZYGOTES ZYGOTIC ZYMURGY

AEON AEONS AGEING AGONISE ANAEMIA ANAEMIC ANALYSE ANNEXE ANODISE APPAL APPALS ATOMISE BAPTISE CAECA
CAECAL CAECUM CAESIUM CHEQUER CHILLI COSIER COSIEST COSILY COSY DIALLED DISTIL DISTILS DRAUGHT DRILY
ENTHRAL FAECAL FAECES FOETID FOETUS FOGEY FULFIL FULFILS FURORE FURORES GAOL GAOLED GAOLER GAOLERS
GAOLING GAOLS GRAMME GRAMMES GYBE HAEM HALOES HYAENA HYAENAS IDOLISE INSTIL INSTILS IODISE IODISED
IODISES IONISE IONISED IONISER IONISES ITEMISE KERB KERBS LEANT LEAPT LEARNT LIONISE OEDEMA OEDEMAS
OESTRUS OXIDISE PEDLAR PEDLARS PLOUGH PLOUGHS PRISE PRISED PRISES PRISING REALISE SCEPTIC SKILFUL
SLYER SLYEST SPELT SPILT SPOILT STYLISE TITBIT TITBITS TSAR TSARIST TSARS TYRE TYRES URAEMIA URAEMIC
UTILISE YOGHURT

BANGERS BIOME CHORIZO OFFCUT OFFCUTS
