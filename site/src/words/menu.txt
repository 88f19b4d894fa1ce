BIN BUG EEL EGG FAT FLY GOO GUM GUT HAM JAW MAW MUD RAT RIB ROT WAX

BEAK BILL BONE BREW BURP CHEW CHOP CLAW CRAB CRUD DIRT DRIP DUMP DUNG FANG FEET FISH FLAB FLEA FOUL
FROG FUNK FUZZ GLOB GNAW GORE GRIT GRUB GULP GUNK HIDE HOCK HOOF HUSK JOWL JUNK LARD LICK LIMB LOIN
LUMP MEAT MICE MOTH MUCK MUSH NECK NEWT OOZE PECK PEEL PEST PONG PORK PULP RANK REEK RIND RUMP SCAB
SCUM SKIN SLOP SLUG SNAP SOUR STEW SUET TAIL TOAD VEAL VILE WART WASP WHEY WING WORM YOLK YUCK

BACON BELLY BILGE BLOOD BRAIN BRAWN BRINE BROTH CHEEK CHOMP CHUNK CRUMB CRUST DECAY DINGY DREGS
DROSS FEAST FETID FILTH FLANK FLESH FLUFF GECKO GORGE GRAVY GREED GRIME GRUEL HEART JELLY JOINT
JUICE KNIFE LARVA LEECH LIVER LUNCH MINCE MOIST MOUSE MULCH NERVE OFFAL ONION ORGAN PLUCK PRAWN
QUAFF QUILL ROACH SCOFF SCRAP SHANK SHRED SINEW SKULL SLIME SLURP SNACK SNAIL SNAKE SNOUT SPINE
STALE STEAK STEAL STINK STORK SWAMP SWILL SWIPE THIEF THIGH TOOTH TRASH TRIPE UDDER WASTE WHIFF
WRECK

BEETLE BUCKET CINDER CORPSE CUTLET DEBRIS DEVOUR DINNER FILLET FODDER FORAGE FUNGUS GIBLET GOBBET
GOBBLE GREASE GRUBBY GULLET GUTTER GUZZLE HAUNCH HUNGER INSECT KIDNEY LITTER LIZARD LOCUST MAGGOT
MARROW MIDDEN MILDEW MORSEL MUTTON NIBBLE PICKLE PIGEON PILFER PLUNGE PUTRID PYTHON RANCID REFUSE
RODENT ROTTEN SALAMI SCRAPS SEWAGE SHRIMP SLUDGE SNATCH SPLEEN SQUAWK SQUISH STENCH SUPPER TALLOW
TENDON TONGUE VERMIN WATTLE WEEVIL

BANQUET BRISKET BUZZARD CARCASS CARRION CATFISH COMPOST CRICKET DUSTBIN EYEBALL FEATHER GARBAGE
GIZZARD GLUTTON GRISTLE HADDOCK HIDEOUS KNUCKLE MARABOU MORSELS NOSTRIL PLUNDER REMAINS REMNANT
RUBBISH RUMMAGE SALVAGE SARDINE SAUSAGE SAWDUST SCRAWNY SPOILED SQUALOR SQUELCH STOMACH TADPOLE
TERMITE TROTTER VULTURE WRINKLE

BACKBONE DRIPPING ENTRAILS FISHBONE FLAMINGO GRUESOME LEAVINGS LEFTOVER MEATBALL PAVEMENT PEELINGS
PICKINGS RAVENOUS ROADKILL SCAVENGE SCROUNGE SKELETON TRIMMING WISHBONE

CARTILAGE CRACKLING DRUMSTICK INTESTINE SCAVENGER

UNDERTAKER
