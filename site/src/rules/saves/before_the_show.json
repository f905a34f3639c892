{
  "seed": 9,
  "year": 1990,
  "beds": [
    [
      0,
      {
        "sketch": {
          "left": -31,
          "top": -3,
          "rows": [
            "                  =",
            "                   = #",
            "                  # # # #",
            "                     # # # # =",
            "              1 1 1 # # # # # = =",
            "             1 1*1 1 # # # # # = = =",
            "            1 1 1 # # # # # # = = =",
            "           1 1 1 1 # # # # # = = = =",
            "            3 3 = # # # # # # = = =",
            "           3 3 = = # # # # # = = = 2",
            "          3 3 = = #x# # # # # = = = 2",
            "   1 1   3 3 3 = # # # # = = = = = 2 2",
            "  1 1 2 2 3 3 3 = = = # = = = = = 2 2 2",
            " 1 1 1 2 2 3 3 3 = 5 5 = = = = = 2 2 2",
            "1 1 1 2 2*2 3 2 2 2 5 5 = = = = 2 2 2 2",
            " 1 1 2 2 2 2 2 2 2 5 5 5 = = = 1 2 2 1",
            "  1 1 2 2 2 2 2*2 2 5 5 5 = = 2 1 1 1*1",
            "   1 1   2 2 2 2 2 5 5 5*5 = 2 1 1 1 1",
            "        1 1 1 1 2 2 2 5 5 2 2 2 1 1 1",
            "         1 1 1 2 2 2 # # 2 2 2 1 1 1",
            "        1 1 1 1 2 2 2 # # 2 2 2",
            "           1 1 1 2 # # # # 2 1 1",
            "            1 1 0 2 2 # 2 1 1 1",
            "               0 0 0 2 1 1*1 1",
            "              0 0 0 0 1 1 1 1 1",
            "               0 0 0 0 0 1 1 0 0",
            "                  0 0 0 0 0 0 0 0",
            "                         0 0 0 0",
            "                          0 0 0",
            "                           0 0"
          ]
        },
        "age": 3,
        "generation": 1
      }
    ],
    [
      1,
      {
        "sketch": {
          "left": 9,
          "top": -12,
          "rows": [
            "             0 0",
            "          1 0 0 0 0",
            "   1 1 1 1 1 0 0 0 0",
            "  1 1 1 1 1 1 0 0 0",
            "   1 1 1 1 1 1 0*0 0",
            "0 0 1 2 2 1 1 0 0 0",
            " 0 0 2 2*2 1 0 0 0",
            "0 0 0 2 2 2 0 0 0 0",
            " 0 0 0 2 2 2 0 0*0",
            "0 0 0 0 2 2 0 0 0",
            "   0 0 = = # 1 1 1",
            "        = = # #",
            "         ="
          ]
        },
        "age": 1,
        "generation": 2
      }
    ]
  ],
  "gardens": [
    [
      "okafor",
      {
        "plant": {
          "sketch": {
            "left": -24,
            "top": -21,
            "rows": [
              "               1 1   0 0 0",
              "          0 1 1 1 1 0 0 0*0",
              "       0 0 0 1 1 1 1 0 0 0 0",
              "      0 0 0*1 1 1 1*1 0 0 0",
              "       0 0 0 2 2 2 1 1 1 0 0",
              "      0 0 0 2 2 2 2 2 1 1 1",
              "       0 0 2 2 2 2 2 2 1 1",
              "        0 2 2 2 2 2 2 1 1 1 0",
              "         2 2 2 2*2 2 2 1 1 1 0",
              "        2 2 2 2 2 2 2 2 1 1 0 0",
              "       1 # # 2 2 2 2 2 1 0 0 0 0",
              "      1 # # 2 4 4 2 2 2 0 0 0 0",
              "     1 # # # 4 4*4 4 2 3 3 3 0 0",
              "      1 # # 4 4 4 4 = 3 3 3 3 0",
              "     1 1 1 4 4 4 = = = 3 3 3 0",
              "      1 1 4 4 = = = = = 3 3 =",
              "     1 1 1 = = = = = = # 3 =",
              "    0 1 1 1 = = = = = # # # #",
              " 0 0 1 1 1 1 = = # # # # # #",
              "  0 0 1 1 1*1 1 = = # # # # #",
              " 0 0 0 1 1 1 0     = # # # #",
              "0 0 0 # 0 0 0 0         # # #",
              " 0 # # 0 0 0 0             #",
              "    # # 0 0 0 0",
              "         0 0"
            ]
          },
          "age": 3,
          "generation": 1
        },
        "since": 1987
      }
    ],
    [
      "wren",
      {
        "plant": {
          "sketch": {
            "left": -7,
            "top": -18,
            "rows": [
              "       0 0     0 0 0 0",
              "    0 0 0 0 1 1 0 0 0 0",
              "     0 0 1 1 1 1 0 0 0 0",
              "    0 0 0 1 1 1 1 0 0 0 0 2",
              "   0 0 0 1 1*1 2 1 2 2 2 2 2 0 0",
              "  0 0 0 0 1 2 2 2 2 2 2 2 2 2 0 0 0",
              " 0 0 0 0 1 2 2 2 2 2 2 2 2 2 2 0 0 0",
              "0 0 0 0 1 2 2 2 2 2 2 2 2 2 2 0 0 0",
              " 0 0 1 1 2 2 2*2 5 5 2 2 2 2 0*0 0 0",
              "0 0 0 1 1 2 3 5 5 5 5 5 2 2 0 0 0 0",
              "   0 1 1 1 2 3 5 5 5*5 1 1 0 0 0",
              "      1 1 1 3 = = 5 5 1 1 0 0 0",
              "     1 1 1 1 = # = = 1 1 1 0 0 0",
              "      1 1 1 # # # # 1 1 1 1 0 0",
              "     1 1 1 1 # # # # 1 1 1 0 0",
              "      1 1 1 # # # # 1 1",
              "     1 1 1 # # # #",
              "        1 1 # # #",
              "           # # #",
              "            # #",
              "             #"
            ]
          },
          "age": 3,
          "generation": 1
        },
        "since": 1987
      }
    ],
    [
      "lindqvist",
      {
        "plant": {
          "sketch": {
            "left": 16,
            "top": -3,
            "rows": [
              "       0 0",
              "    0 0 0 0 0   0",
              "     0 0 0 0 1 0 0 0",
              "    0 0 0 1 1 1 0 0 0 0",
              "   0 0 = 1 1 1 1 0 0 0",
              "0 0 = = 4 2 2 1 0 1 0 0",
              " 0 0 = = 4 2 2 1 1 1 0",
              "0 0*0 4 4 4 2*2 1 1 1 0",
              " 0 0 0 4 4 2 2 2 1 1*1",
              "0 0 0 0 4 4 2 2 1 1 1",
              "   0 0   4 2 2 2 1 1",
              "          2 2   1"
            ]
          },
          "age": 1,
          "generation": 2
        },
        "since": 1989
      }
    ],
    [
      "pym",
      {
        "plant": {
          "sketch": {
            "left": 4,
            "top": -1,
            "rows": [
              "                 0",
              "              0 0 0",
              "     0 0 0 0 0 0 0 0",
              "    0 0*0 0 0 0 0 0 0",
              "   0 0 0 0 0 = =x0 0",
              "    0 0 0 = = = = 0 0",
              "   0 0 1 1 = = 4 4 0 0 0",
              "  0 1 1 1 1 2 = 4 4 0 0 0",
              " 0 0 1 1 1*2 2 2 = 4 0 0 0",
              "0 0 # # 1 2 2 2 2*2 4 0 0",
              " 0 0 # # 1 2 2 2 2 2 0 0",
              "  0 # 0 0 1 0 2 2   0 0",
              "   0 0 0 0 0 0 0 0",
              "        0 0 0 0*0",
              "           0 0 0"
            ]
          },
          "age": 1,
          "generation": 2
        },
        "since": 1989
      }
    ]
  ],
  "wanting_plants": [
    "bram",
    "amos",
    "sal"
  ],
  "wanting_pies": [
    "okafor",
    "wren"
  ],
  "keen": [],
  "stalks": 6,
  "has_ground_spade": false,
  "diary": [
    {
      "year": 1987,
      "event": "inherited"
    },
    {
      "year": 1987,
      "event": {
        "divided": [
          8,
          1
        ]
      }
    },
    {
      "year": 1987,
      "event": {
        "gave": "okafor"
      }
    },
    {
      "year": 1987,
      "event": {
        "gave": "wren"
      }
    },
    {
      "year": 1989,
      "event": {
        "divided": [
          6,
          0
        ]
      }
    },
    {
      "year": 1989,
      "event": {
        "gave": "lindqvist"
      }
    },
    {
      "year": 1989,
      "event": {
        "gave": "pym"
      }
    }
  ]
}
