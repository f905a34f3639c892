{
  "seed": 9,
  "year": 1989,
  "beds": [
    [
      0,
      {
        "sketch": {
          "left": -31,
          "top": -3,
          "rows": [
            "                  5",
            "                   5 #",
            "                  5 # # =",
            "                     5 # # = =",
            "              0 0 0 0 # # # = = =",
            "             0 0*0 0 # # # # = = = =",
            "            0 0 0 0 # # # # # = = =",
            "           0 0 0 0 # # # # # = = = =",
            "            2 2 5 # # # # # # = = =",
            "           2 2 5 5 # # # # # = = = 1",
            "          2 2 5 5 5*# # # = = = = = 1",
            "   0 0   2 2 2 5 5 # # = = = = = = 1 1",
            "  0 0 1 1 2 2 2 5 5 5 = =x= = = = 1 1 1",
            " 0 0 0 1 1 2 2 2 5 4 4 = = = = = 1 1 1",
            "0 0 0 1 1*1 2 1 1 1 4 4 5 = = 5 1 1 1 1",
            " 0 0 1 1 1 1 1 1 1 4 4 4 5 5 5 0 1 1 0",
            "  0 0 1 1 1 1 1*1 1 4 4 4 5 5 1 0 0 0 0",
            "   0 0   1 1 1 1 1 4 4 4*4 5 1 0 0 0 0",
            "        0 0 0 0 1 1 1 4 4 1 1 1 0 0 0",
            "         0 0 0 1 1 1 # # 1 1 1 0 0 0",
            "        0 0 0 0 1 1 1 # # 1 1 1",
            "           0 0 0 1 1 # # 1 1 0 0",
            "            0 0   1 1 1 1 0 0 0",
            "                     1 0 0*0 0",
            "                      0 0 0 0 0",
            "                         0 0"
          ]
        },
        "age": 2,
        "generation": 1
      }
    ],
    [
      1,
      {
        "sketch": {
          "left": 5,
          "top": -11,
          "rows": [
            "              0",
            "       0 0 0 0 0",
            "    0 0 0 0 0 0 0",
            "   0 0 0 0 0 0 0 0",
            "    0 0 0 1 1 0 0",
            "   0 0 0 1 1*1 0",
            "    0 0 1 1 1 1",
            "   1 1 1 1 1 1 1",
            "1 1 1 1 = = 1 1",
            " 1 1 1 = = = 5 # 0 0 0 0",
            "1 1 1 = = = = 5 # 5 0 0 0",
            " 1 1 # = = = = 5 5 0 0 0 0",
            "1 # # # # = = 5 5 5 0 0 0 0",
            "   = # = = = = 5 5 3 1 1 0   0",
            "    = = = = = 5*5 5 3 1 1 0 0 0",
            "     0 = = = = 5 3 3 3 1*1 0 0 0",
            "    0 0 0 = = 3 3 3 3 1 1 1 0 0 0",
            "   0 0 0 0 1 = 3 3 3 3 1 1 0 0 0",
            "    0 0 0*1 1 1 5 3 3 1 1 1 0 0",
            "     0 0 1 1 1 1*1 3 1 1   0",
            "      0 0 1 1 1 1 1",
            "         0   1 1"
          ]
        },
        "age": 2,
        "generation": 1
      }
    ]
  ],
  "gardens": [
    [
      "okafor",
      {
        "plant": {
          "sketch": {
            "left": -19,
            "top": -21,
            "rows": [
              "          0 0",
              "       0 0 0 0",
              "        0 0 0 0",
              "       0 0 0 0*0",
              "        1 1 1 0 0 0",
              "       1 1 1 1 1 0 0 0",
              "      1 1 1 1 1 1 0 0",
              "     1 1 1 1 1 1 0 0 0",
              "    1 1 1 1*1 1 1 0 0 0",
              "   1 1 1 1 1 1 1 1 0 0",
              "  0 1 1 1 1 1 1 1 0",
              " 0 # # 1 3 3 1 1 1",
              "0 0 # 3 3 3*3 3 1 2 2 2",
              " 0 # 0 3 3 3 3 = 2 2 2 2",
              "0 0 0 3 3 3 = = = 2 2 2",
              " 0 0 3 3 5 = = = = 2 2 =",
              "0 0 0 5 5 = = = = = 2 =",
              " 0 0 0 5 5 = = = = # = #",
              "0 0 0 0 5 5 = # # # # #",
              " 0 0 0*0 0 5 = = # # # #",
              "  0 0 0       = # # # #",
              "                   # # #",
              "                      #"
            ]
          },
          "age": 2,
          "generation": 1
        },
        "since": 1987
      }
    ],
    [
      "wren",
      {
        "plant": {
          "sketch": {
            "left": -2,
            "top": -17,
            "rows": [
              "       0 0",
              "    0 0 0 0",
              "     0 0 0 0         1",
              "    0 0*0 1 0 1 1 1 1 1",
              "     0 1 1 1 1 1 1 1 1 1",
              "    0 1 1 1 1 1 1 1 1 1 1",
              "   0 1 1 1 1 1 1 1 1 1 1",
              "0 0 1 1 1*1 4 4 1 1 1 1",
              " 0 0 1 2 4 4 4 4 4 1 1",
              "0 0 0 1 2 4 4 4*4 0 0",
              " 0 0 0 2 = = 4 4 0 0",
              "0 0 0 0 = = = = 0 0 0",
              " 0 0 0 = # # = 0 0 0 0",
              "0 0 0 0 # # # = 0 0 0",
              " 0 0 0 # # # # 0 0",
              "0 0 0 0 # # #",
              "   0 0 # # #",
              "      0 # #",
              "       # #",
              "        #"
            ]
          },
          "age": 2,
          "generation": 1
        },
        "since": 1987
      }
    ]
  ],
  "wanting_plants": ["lindqvist", "pym", "bram"],
  "wanting_pies": ["wren"],
  "keen": ["okafor"],
  "stalks": 16,
  "has_ground_spade": false,
  "diary": [
    {"year": 1987, "event": "inherited"},
    {"year": 1987, "event": {"divided": [8, 1]}},
    {"year": 1987, "event": {"gave": "okafor"}},
    {"year": 1987, "event": {"gave": "wren"}},
    {"year": 1987, "event": {"baked": "okafor"}}
  ]
}
