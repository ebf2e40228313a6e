# Robin's vocabulary. A line in brackets names the topic of the words below it.

[plain]
A ABLE ABOUT ABOVE ACROSS ADD AFTER AGAIN AGE AGO AGREE AHEAD ALL ALMOST ALONG ALREADY ALSO AM
AMONG AN AND ANOTHER ANSWER ANY ANYONE ANYTHING ARE AROUND AS ASK ASKING ASUNDER AT AWAY BACK BE
BECAUSE BECOME BEEN BEFORE BEGAN BEGIN BEGINNING BEHIND BEING BELIEVE BELOW BESIDE BESIDES BEST
BETTER BETWEEN BEYOND BIG BIT BOTH BRING BRINGING BUT BUY BY CALL CALLING CAME CAN CANNOT CASE
CERTAIN CHANCE CHANGE CHOOSE CLEAR CLOSE CLOSER COME COMES COMING CONTAIN CONTINUE COULD COVER
COVERS DEEP DID DISCOVER DO DOES DOING DONE DOWN EACH EASY ELSE END ENDING ENOUGH EVEN EVER EVERY
EVERYONE EVERYTHING FALL FALLING FAR FAST FEEL FEELING FELL FELT FEW FIND FINDING FIRST FOLLOW FOR
FORGET FORGIVE FORM FORTH FOUND FREE FROM FRONT FULL GAIN GAVE GET GIVE GO GOES GOING GONE GOT GROW
HAD HALF HAS HAVE HE HEAR HEARD HELP HER HERE HERS HIDE HIGH HIM HINT HIS HOW I IF IN INDEED INSIDE
INTO INVITE IS IT ITS JOIN JUST KEEP KEPT KNEW KNOW LAST LEARN LEAST LEFT LESS LET LETS LINE LINES
LINK LISTEN LITTLE LIVE LIVING LONG LONGER LOOK LOOKING LOT LOW MADE MAIN MAKE MAKES MAKING MANY
MAY MAYBE ME MEAN MEANT MEET MET MIGHT MIND MINDS MINE MORE MOST MUCH MUST MY MYSELF NAME NEAR
NEARER NEARLY NEED NEVER NEW NEXT NO NOBODY NONE NOR NOT NOTHING NOW NOWHERE OF OFF OFTEN OH OLD ON
ONCE ONLY ONTO OPEN OR OTHER OUR OURS OUT OVER OWN PART PIECE PIECES PLEASE POINT PUT QUESTION QUITE
RATHER READ READY REAL REALLY REASON RECOVER REMAIN REMAINS REMEMBER REMIND RIGHT SAID SAME SAW SAY
SEE SEEM SEEN SEND SHALL SHARE SHE SHORT SHOULD SHOW SINCE SLOW SMALL SO SOME SOMEONE SOMETHING
SPEAK SPELL START STAY STILL STOP SUCH SURE TAKE TALK TALL TELL THAN THANK THANKS THAT THE THEE
THEIR THEM THEN THERE THESE THEY THIN THINE THING THINGS THINK THINKING THIS THOSE THOU THOUGHT
THROUGH THY TILL TINY TO TOLD TOO TOP TRY TURN UNCOVER UNDER UNDERSTAND UNTIL UP UPON US USE VERY
WAIT WAITING WANT WANTED WANTS WAS WAY WE WELL WENT WERE WHAT WHEN WHERE WHICH WHILE WHO WHOLE WHY
WIDE WILL WITH WITHIN WITHOUT WONDER WONDERING WORD WORDS WOULD WRITE YES YET YOU YOUNG YOUR YOURS

[number]
BILLION DOZEN EIGHT ELEVEN FIVE FORTY FOUR HUNDRED MILLION NINE NINETY ONE SEVEN SIX TEN THOUSAND
THREE TWELVE TWENTY TWICE TWO ZERO

[time]
APRIL AUTUMN CENTURY DATE DAWN DAY DAYS DUSK EARLY EVENING FORTNIGHT FRIDAY HOUR JULY JUNE LATE
LATER MIDNIGHT MINUTE MINUTES MOMENT MONDAY MONTH MORNING NIGHT NIGHTS NOON SATURDAY SEASON SECOND
SOON SPRING SUMMER SUNDAY TIME TODAY TOMORROW TONIGHT WEEK WINTER YEAR YEARLY YEARS

[sky]
AIR BREEZE CLOUD CLOUDS COLD COMET DARK DEW FOG FROST HOT ICE LIGHT LIGHTNING MIST MOON MOONLIGHT
MOONLIT MOONS RAIN RAINBOW RAINING RAINS RAINY SHINE SHINES SHINING SKY SNOW STAR STARLIGHT STARRY
STARS STORM SUN SUNLIGHT SUNNY SUNRISE SUNS SUNSET SUNSHINE THUNDER THUNDERS TWINKLE WEATHER WET
WIND WINDS WINDY

[plant]
ACORN BLOOM BLOSSOM BRANCH BUD CLOVER CLOVERS DAISY DANDELION ELM FERN FLOWER FLOWERS GRASS HEDGE
HOLLY IVY JASMINE LEAF LEAVES LILY MOSS OAK PEONY PETAL PINE PINES PLANT POPPY ROOT ROSE ROSES TREE
TREES TULIP TWIG VINE VINES VIOLET WEED WILLOW

[place]
BARN BEACH BRIDGE CAVE CHINA CITY COTTAGE DOVER EARTH EAST FARM FIELD FOREST FORT FOUNTAIN GARDEN
HILL INN ISLAND LAKE LAND LANE LONDON MEADOW MOUNTAIN NORTH OCEAN PARIS PARK PATH PLACE POND RIVER
ROAD ROME SEA SHORE SOUTH SPAIN STATION TOWN VALLEY WEST WOOD WOODS WORLD ZONE

[food]
ALMOND APPLE BACON BEAN BERRIES BERRY BONBON BREAD BUN BUTTER CAKE CANDY CHEESE CHERRY CINNAMON
CONE CORN CREAM CRUMB CRUMBS CUPCAKE DINE DINER DINING DINNER EAT FIG FOOD FRUIT GINGER GRAIN GRAPE
HAM HONEY JAM LEMON LUNCH MEAL MELON MINT MUFFIN NUT NUTS ONION PEA PEACH PEAR PEARS PICNIC PIE PLUM
PUDDING RAISIN RICE SALT SCONE SCONES SEED SEEDS SOUP SPINACH STEAK SUGAR SUPPER TART TOAST WORM
WORMS

[drink]
CIDER COCOA COFFEE CUP CUPS DRINK GIN JUICE MILK PINT PINTS SIP TEA TEACUP TEAPOT TEAS TONIC WATER
WINE WINES

[animal]
ANIMAL ANT ANTS BADGER BAT BEAR BEARS BEE BEES BEETLE BISON BUG BUNNY COW DEER DOG DOLPHIN DONKEY
DRAGON ELEPHANT EWE EWES FISH FLEA FROG GOAT HARE HEDGEHOG HORSE LAMB LION MINK MOLE MONKEY MOTH
MOUSE OTTER PIG PONY RABBIT RAM RAT RHINO SHEEP SNAIL SPIDER TOAD

[hunter]
CAT CATS EAGLE FALCON FOX HAWK KITTEN OWL SNAKE WEASEL WOLF

[bird]
BEAK BIRD BIRDS CANARY CROW DOVE DUCK EGG EGGS FEATHER FEATHERS FINCH FLAMINGO FLIGHT FLY FLYING
GOOSE HEN HERON HOVER HOVERS LARK LOVEBIRD PENGUIN PIGEON PLOVER PLOVERS ROBIN SPARROW STARLING SWAN
WING WINGS WREN

[music]
BAND BELL BELLS CHANT CHIRP DANCE DANCING DRUM DUET FLUTE HARMONY HUM MELODY MUSIC NOTE NOTES PIANO
POEM SING SINGER SINGING SINGS SONG SONGS SONNET SUNG SWING TONE TUNE TWEET VIOLIN VOICE WALTZ

[body]
ARM ARMS BEARD BONE BONES BRAIN CHEEK CHIN EAR EARS EYE EYES FACE FEET FINGER FOOT HAIR HAND HANDS
HEAD KNEE LEG LIP LIPS NOSE PAW PAWS SHIN SKIN SPINE SPINES TAIL TOE TONGUE

[home]
BED BLANKET CABIN CANDLE CHAIR CURTAIN DOOR FIRE HEARTH HOME HOMES HOUSE HOUSES KITCHEN LAMP NEST
NESTING NESTLE NESTS PILLOW ROOF ROOM SINK TABLE WALL WINDOW

[thing]
BAG BALL BALLOON BASKET BIN BOAT BONNET BOOK BOTTLE BOX BUTTON CANAL CANE CANOE CANS CAP CAR CARD
CHAIN CLOCK COAT COIN COINS FORK GAME GEAR GIFT GLOVE GLOVES GOLD GONG HAT HATS INK IRON KEY KITE
KNOT KNOTS LANTERN LETTER LETTERS MAP MONEY NET OAR PAINT PAN PANTS PAPER PEARL PEN PHONE PIN PINS
POT PRINT RIBBON ROCK SHIP SHOE SIGN SOCK SPOON STONE STRING TILE TILES TIN TINS TON TOY TRAIN TWINE
UMBRELLA WAGON

[color]
BLACK BLOND BLUE BROWN GREEN GREY ORANGE PINK PURPLE RED SILVER TINT WHITE YELLOW

[person]
AUNT BABY BOY BROTHER CHILD COUSIN DAD FAMILY FATHER FRIEND FRIENDS GIANT GIRL KIN KING KINGS LADY
MAN MEN MOM MONK MOTHER PAL PEOPLE PERSON PRINCE PRINCESS QUEEN SAINT SISTER SON SONS TEAM TWIN
TWINS WOMAN

[deed]
BEAT BEND BIND BLINK BUILD CARRY CHAT CLIMB CLING DIG DRAW DREAM DREAMING DREAMS FLING FLOAT GRIN
HOP JUMP LAUGH LEAN NAP PLAY RAN REST RIDE RUN SAIL SAT SEARCH SIT SKIP SLEEP SMILE SPIN STAND STARE
SWIM TEACH TIE WAKE WALK WANDER WAVE WEAR WHISPER WIN WINK WINKING WINNER WINNING WINS WON WORK

[praise]
BEAUTIFUL BEAUTY BRAVE BRIGHT BRILLIANT CHARM CHARMING CLEVER CUTE DIVINE EARNEST ELEGANT ENCHANTING
FAIR FINE FINEST FUN FUNNY GENTLE GLAD GOOD GORGEOUS GRAND GREAT HAPPY HONEST KIND LOVELY LUCKY
MAGIC MERRY NICE PERFECT PRETTY RADIANT SMART SOFT SPLENDID STRONG STUNNING SWEET TRUE TRULY WARM
WISE WONDERFUL

[love]
ADORE ALWAYS ANGEL BELONG BELONGS BELOVED BLUSH BOND CARE CHERISH CUDDLE CUPID DARLING DEAR DEAREST
DEARLY DESTINY FOND FONDLY FOREVER FORTUNE HEART HEARTS HOLD HOPE HUG HUGS JOY KISS KISSES KISSING
LIFE LIKE LONGING LOVE LOVED LOVER LOVERS LOVES LOVING MISS PASSION PINING ROMANCE SHY SOUL
SWEETHEART SWOON TOGETHER TREASURE VALENTINE WISH YEARN YEARNING

[wedding]
BRIDE DIAMOND ELOPE ENGAGED GROOM HONEYMOON HUSBAND MARRIAGE MARRIED MARRY PROMISE PROPOSAL PROPOSE
RING RINGS UNION VEIL VOW VOWS WED WEDDING WIFE

[sorrow]
AFRAID ALONE BLUNDER CRY FEAR FEARS GOODBYE HURT ILL LEAVE LONE LONELY LOSE LOST PAIN RUIN SAD SIGH
SORRY SUNK TEAR TEARS TIRED WEARY WORRY WRONG

[insult]
AWFUL BAD BORING DULL FAT FOOL HATE LAZY MAD MONSTER PLUNDER RANT RUDE SILLY SIN SMELL SMELLY STING
STINGY STINK STINKS UGLY VAIN WHINE

[greeting]
AHOY HELLO HEY HI WELCOME
