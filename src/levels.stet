// The evenings, from the easiest to the hardest. fjord.stet says what a map's marks mean.
import ./evening { Level }

// Every map is this many tiles, so that it fits a terminal of 80 by 24.
pub const map_width = 40
pub const map_height = 20

pub const all: List<Level> = [home_water, answering_wall, ravine, two_shores, hidden_pasture]

pub const home_water = Level {
  title: "Home Water",
  hint: "Goats walk toward your voice. Put the pen between you and a goat, and call.",
  voice: 30,
  daylight_seconds: 150,
  map: """
    ########################################
    ############◤.....◥#######◤....◥########
    #####◤...◥#◤.......◥#####◤......◥#######
    ####◤............................◥######
    ###◤..............................◥#####
    ##◤.............................::.◥####
    #◤...::...........A..........C...::.◥###
    #...:::..........................:::..##
    #..:::.....B......................::..##
    #..::..............................:..◥#
    #~~~...................................#
    ~~~~~~...........======..........~~...~#
    ~~~~~~~~~........======......~~~~~~~~~~~
    ~~~~~~~~~~~~~~............~~~~~~~~~~~~~~
    ~~~~~~~~~~~~~~~~~~~~~~~~~~~~~~~~~~~~~~~~
    ~~~~~~~~~~~~~~~~~~~~~~~~~~~~~~~~~~~~~~~~
    ~~~~~~~~~~~~~~~~~~@~~~~~~~~~~~~~~~~~~~~~
    ~~~~~~~~~~~~~~~~~~~~~~~~~~~~~~~~~~~~~~~~
    ~~◢#◣~~~~~~~~~~~~~~~~~~~~~~~~~~~~~~◢◣~~~
    ~◢####◣~~~~~~~~~~~~~~~~~~~~~~~~~~◢####◣~
    """,
}

pub const answering_wall = Level {
  title: "The Answering Wall",
  hint: "Aim past a goat, at the wall behind it, and the echo will lead it uphill.",
  voice: 30,
  daylight_seconds: 180,
  map: """
    ########################################
    ########################################
    ########################################
    ########################################
    ####◤...........========...........◥####
    ###◤............========............◥###
    ###..................................###
    ###..::...........................::..##
    ##◤.:::..........................:::..##
    ##..::.......B...................::...◥#
    #◤..::...................C........:....#
    #...:~.............A..............~....#
    ~~~~~~~~.......................~~~~~..~~
    ~~~~~~~~~~~~....~~~~~~....~~~~~~~~~~~~~~
    ~~~~~~~~~~~~~~~~~~~~~~~~~~~~~~~~~~~~~~~~
    ~~~~~~~~~~~~~~~~~~~~~~~~~~~~~~~~~~~~~~~~
    ~~~~~~~~~~~~~~~@~~~~~~~~~~~~~~~~~~~~~~~~
    ~~~~~~~~~~~~~~~~~~~~~~~~~~~~~~~~~~~~~~~~
    ~~~~~~~~~~~~~~~~~~~~~~~~~~~~~~~~◢#◣~~~~~
    ◣~~~~~~~~~~~~~~~~~~~~~~~~~~~~~◢#####◣~~~
    """,
}

pub const ravine = Level {
  title: "Round the Ravine",
  hint: "Up by the back wall, across by the slanted face, and down by your own voice.",
  voice: 48,
  daylight_seconds: 240,
  map: """
    ########################################
    ########################################
    ####◤.......................◥###########
    ###◤.........................◥##########
    ##◤...........................◥#########
    ##.............................◥########
    ##................::............◥#######
    ##...............::::............◥######
    ##.......B.......::::.............◥#####
    #◤...............:::................####
    #............A...::::...............◥###
    #.....C...........:::...=====........◥##
    ~~................:::...=====......~~~◥#
    ~~~~~~.....~~....:::::..........~~~~~~~~
    ~~~~~~~~~~~~~~~~~~~~~~~~~~~~~~~~~~~~~~~~
    ~~~~~~~~~~~~~~~~~~~~~~~~~~~~~~~~~~~~~~~~
    ~~~~~~~~~~~~~~~~~@~~~~~~~~~~~~~~~~~~~~~~
    ~~~~~~~~~~~~~~~~~~~~~~~~~~~~~~~~~~~~~~~~
    ~~~~~~~~~~~~~~~~~~~~~~~~~~~~~~~~~~~~~~~~
    ~~~◢##◣~~~~~~~~~~~~~~~~~~~~~~~~~~~~~◢#◣~
    """,
}

pub const two_shores = Level {
  title: "Two Shores",
  hint: "An echo carries across the water. A murmur moves one goat and spares the rest.",
  voice: 60,
  daylight_seconds: 270,
  map: """
    ########################################
    #######◤.........................◥######
    ####◤.............................◥#####
    ##◤.........B......................◥####
    #◤....................::............◥###
    ~~.....A.............::::............◥##
    ~~~~.................:::..............##
    ~~~~~~~~~~....~~~~~~~~~~~~~~...........#
    ~~~~~~~~~~~~~~~~~~~~~~~~~~~~~~~...===..#
    ~~~~~@~~~~~~~~~~~~~~~~~~~~~~~~~~..===..#
    ~~~~~~~~~~~~~~~◢◣~~~~~~~~~~~~~~~..===..#
    ~~~~~~~~~~~~~~~◥◤~~~~~~~~~~~~~~...===..#
    ~~~~~~~~~~~~~~~~~~~~~~~~~~~~~..........#
    ~~~~~~~~~~~~~~~~~~~~~~~~~:::..........##
    ~~~~.....~~~~~......D....:::.........◢##
    #◣........................::........◢###
    ##◣.........C......................◢####
    #####◣............................◢#####
    ##########◣......................◢######
    ########################################
    """,
}

pub const hidden_pasture = Level {
  title: "The Hidden Pasture",
  hint: "No call gets through the ridge. Send it round by the faces at either end.",
  voice: 90,
  daylight_seconds: 300,
  map: """
    ########################################
    ######◤..........................◥######
    #####◤............................◥#####
    ####◤.......A............B.........◥####
    ###◤................................◥###
    ##◤................C.................◥##
    ##....................................##
    ##.......◢####################◣.......##
    ##.......◥####################◤.......##
    ##..........:::.......................##
    ##...D.......:::...............E......##
    ##...........:::....====..............##
    #◤............::....====..............◥#
    ~~~......~~~~~~~~............~~.....~~~~
    ~~~~~~~~~~~~~~~~~~~~~~~~~~~~~~~~~~~~~~~~
    ~~~~~~~~~~~~~~~~~~~~~~~~~~~~~~~~~~~~~~~~
    ~~~~~~~~~~~~~~~~~~~@~~~~~~~~~~~~~~~~~~~~
    ~~~~~~~~~~~~~~~~~~~~~~~~~~~~~~~~~~~~~~~~
    ◣~~~~~~~~~~~~~~~~~~~~~~~~~~~~~~~~~~~~~~◢
    ##◣~~~~~~~~~~~~~~~~~~~~~~~~~~~~~~~~~~◢##
    """,
}
