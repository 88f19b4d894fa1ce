ANT ARM ART BAG BAT BED BEE BOX BOY BUN BUS CAP CAR CAT COW CUP DAY DOG DOT EAR ELF FAN FIG FOG FOX
FUN GEM HAT HEN HUT ICE INK JAM JAR JET JOY KEY LEG LID LOG MAP MOP MUG NET NUT OAK OIL OWL PAN PEA
PEN PIE PIG PIN POT RED RUG SEA SKY SUN TEA TIN TOP TOY VAN WEB WIG ZIP ZOO

ARCH AUNT BAKE BALL BARN BATH BEAD BEAN BEAR BEEF BELL BELT BIKE BIRD BLUE BOAT BOOK BOOT BOWL CAKE
CAMP CARD CART CAVE CHEF CHIN CITY CLAY COAL COAT COIN COMB COOK CORN CROW DART DEER DESK DISH DOCK
DOOR DOVE DRUM DUCK FARM FERN FIRE FLAG FOAM FORK GAME GATE GIFT GLOW GOAT GOLD HAIR HAND HARP HERO
HILL HOME HOPE HORN IDEA IRON KING KITE LACE LAKE LAMB LAMP LANE LEAF LIME LION LOAF MASK MEAL MILK
MINT MOON NAIL NEST NOSE NOTE OVEN PAGE PARK PATH PEAR PINE PLUM POEM POND RAIN RICE RING ROAD ROBE
ROPE ROSE SAIL SALT SAND SEAL SEED SHIP SHOE SILK SNOW SOAP SOCK SOFA SONG SOUP STAR SWAN TENT TIDE
TILE TIME TOWN TREE TUNA VASE VEST VINE WAVE WIND WOLF WOOD YARD

ACORN ACTOR APPLE APRON BADGE BAKER BASIL BEACH BEARD BENCH BERRY BRAVE BREAD BRICK BRIDE BROOM
BRUSH CABIN CAMEL CANOE CHAIN CHAIR CHALK CHARM CHESS CIDER CLOCK CLOUD CLOWN COAST CORAL CRANE
CREAM CROWN DAISY DANCE DINER DREAM DRESS EAGLE EARTH FABLE FENCE FIELD FLAME FLOUR FLUTE FROST
FRUIT GHOST GIANT GLASS GLOBE GLOVE GOOSE GRAIN GRAPE GREEN HONEY HORSE HOTEL HOUSE LEMON LIGHT
MAGIC MANGO MAPLE MEDAL MELON METAL MONEY MONTH MUSIC NIGHT NOBLE NURSE OCEAN OLIVE OPERA OTTER
PAINT PANDA PAPER PARTY PASTA PEACH PEARL PIANO PILOT PLACE PLANE PLANT PLATE QUEEN RADIO RAVEN
RIVER ROAST ROBIN ROBOT SALAD SAUCE SCARF SHADE SHAPE SHEEP SHELF SHELL SHIRT SHORE SKATE SMILE
SPADE SPICE SPOON STAGE STAMP STEAM STONE STORM STORY SUGAR SWEET TABLE TIGER TOAST TORCH TOWEL
TOWER TRAIN TREAT TROUT TULIP UNCLE VOICE WAGON WATCH WATER WHALE WHEAT WHEEL WORLD ZEBRA

ALMOND ANCHOR ANIMAL ARTIST AUTUMN BAKERY BANANA BARREL BASKET BOTTLE BRANCH BREEZE BRIDGE BRIGHT
BUTTER BUTTON CAMERA CANDLE CARPET CARROT CASTLE CEREAL CHEESE CHERRY CIRCLE CIRCUS COFFEE COOKIE
CORNER COTTON COUSIN CRADLE CRAYON DANCER DESERT DOCTOR DONKEY DRAGON ENGINE FAMILY FARMER FATHER
FINGER FLOWER FOREST FRIEND GARDEN GARLIC GENTLE GINGER GOLDEN GUITAR HAMMER HELMET ISLAND JACKET
JUNGLE KETTLE KITTEN LADDER LESSON LETTER MAGNET MARBLE MARKET MEADOW MIRROR MONKEY MOTHER MUFFIN
NAPKIN NATURE NEEDLE NOODLE ORANGE OYSTER PALACE PARCEL PARENT PARROT PASTRY PEANUT PENCIL PEPPER
PICNIC PILLOW PIRATE PLANET POCKET POSTER POTATO PRINCE PURPLE RABBIT RADISH RAISIN RIBBON ROCKET
SADDLE SAILOR SALMON SAUCER SCHOOL SEASON SHADOW SILVER SINGER SISTER SPIDER SPRING STABLE STREAM
STREET SUMMER SUNSET TEAPOT TEMPLE TICKET TOMATO TRAVEL TUNNEL TURNIP TURTLE VALLEY VIOLIN WALNUT
WINDOW WINTER WIZARD WONDER

APRICOT AVOCADO BALANCE BALLOON BEDROOM BICYCLE BISCUIT BLANKET BLOSSOM BROTHER BUTCHER CABBAGE
CABINET CAPTAIN CARAMEL CARTOON CHAPTER CHICKEN CHIMNEY COCONUT COMPASS CONCERT COSTUME COTTAGE
COUNTRY CRYSTAL CURTAIN CUSTARD DENTIST DIAMOND DOLPHIN DRAWING EVENING FACTORY FORTUNE GIRAFFE
GROCERY HAMSTER HARVEST HOLIDAY HUSBAND JOURNEY KINGDOM KITCHEN LANTERN LEATHER LEOPARD LETTUCE
LIBRARY LOBSTER MACHINE MERMAID MONSTER MORNING MUSTARD MYSTERY OATMEAL ORCHARD OSTRICH PAINTER
PANCAKE PANTHER PARSLEY PARTNER PEACOCK PELICAN PENGUIN PICTURE PLASTER POPCORN PRESENT PRETZEL
PRINTER PROBLEM PUDDING PUMPKIN RAINBOW ROOSTER SEASIDE SHELTER SOLDIER SPINACH STATION STUDENT
SUNRISE SWEATER TEACHER THUNDER TRACTOR TRUMPET UNICORN UNIFORM VILLAGE VINEGAR VOLCANO WEATHER
WHISPER WHISTLE
