{
  "archive": "Sample Record Office",
  "boxes_per_round": 3,
  "rounds": [
    {"order_by": "09:00", "arrives": "09:45"},
    {"order_by": "10:30", "arrives": "11:15"},
    {"order_by": "13:00", "arrives": "13:45"},
    {"order_by": "15:00", "arrives": "15:45"}
  ],
  "shelves": {
    "Box 8": "A-9-2", "Box 9": "A-9-9", "Box 10": "A-9-10", "Box 11": "A-10-1",
    "Box 12": "A-10-2", "Box 21": "A-2-1", "Box 22": "A-2-2", "Box 23": "A-2-3",
    "Box 24": "A-2-4", "Box 25": "B-1-1", "Box 26": "B-1-2", "Box 31": "C-4-1",
    "Box 32": "C-4-2", "Box 33": "C-4-3", "Box 34": "C-4-4", "Box 35": "C-4-5",
    "Box 36": "C-4-6", "Box 37": "C-4-7", "Box 38": "C-4-8", "Box 39": "C-4-9",
    "Box 40": "C-4-10", "Box 41": "C-4-11", "Film 1": "F-1-1", "Film 2": "F-1-2"
  },
  "series": [
    {"code": "HO 45", "title": "Home Office: registered papers", "files": [
      {"number": 8, "title": "Street lighting, 1888", "items": [
        {"number": 1, "title": "Memorial of the ratepayers", "box": "Box 8"},
        {"number": 2, "title": "Gas company's reply", "box": "Box 8"},
        {"number": 3, "title": "Engineer's estimate", "box": "Box 8"}
      ]},
      {"number": 9, "title": "Wreck of the Halcyon, 1891", "items": [
        {"number": 1, "title": "Keeper's first report", "box": "Box 9"},
        {"number": 2, "title": "Telegram to the Home Secretary", "box": "Box 9"},
        {"number": 3, "title": "List of passengers", "box": "Box 9"},
        {"number": 4, "title": "List of crew", "box": "Box 9"},
        {"number": 5, "title": "Lifeboat coxswain's statement", "box": "Box 9"},
        {"number": 6, "title": "Harbour master's statement", "box": "Box 9"},
        {"number": 7, "title": "Chart of the reef", "box": "Box 9", "fragile": true, "copy_box": "Film 1"},
        {"number": 8, "title": "Surgeon's report", "box": "Box 9"},
        {"number": 9, "title": "Petition of the widows", "box": "Box 10"},
        {"number": 10, "title": "Minutes of the inquiry", "box": "Box 10"},
        {"number": 11, "title": "Findings of the inquiry", "box": "Box 10"},
        {"number": 12, "title": "Awards for gallantry", "box": "Box 10"}
      ]},
      {"number": 10, "title": "Dock strike, 1926", "items": [
        {"number": 1, "title": "Chief constable's report", "box": "Box 11"},
        {"number": 2, "title": "Strike committee's bulletin", "box": "Box 11"},
        {"number": 4, "title": "Terms of settlement", "box": "Box 11"}
      ]},
      {"number": 11, "title": "Police informants, 1961", "closed_until": "2062-01-01", "items": [
        {"number": 1, "title": "Register of payments", "box": "Box 11", "fragile": true, "copy_box": "Film 2"},
        {"number": 2, "title": "Correspondence", "box": "Box 11"}
      ]},
      {"number": 12, "title": "Great flood, 1953", "items": [
        {"number": 1, "title": "Warnings issued", "box": "Box 12"},
        {"number": 2, "title": "Relief fund accounts", "box": "Box 12"},
        {"number": 3, "title": "Photographs from the air", "box": "Box 12"}
      ]}
    ]},
    {"code": "ADM 9", "title": "Admiralty: ships' logs", "files": [
      {"number": 1, "title": "HMS Petrel, 1802-1805", "items": [
        {"number": 1, "title": "Captain's log", "box": "Box 21", "fragile": true, "copy_box": "Film 1"},
        {"number": 2, "title": "Master's log", "box": "Box 21", "fragile": true, "copy_box": "Film 2"},
        {"number": 3, "title": "Muster book", "box": "Box 21", "fragile": true}
      ]},
      {"number": 2, "title": "HMS Fulmar, 1845-1848", "items": [
        {"number": 1, "title": "Captain's log", "box": "Box 22"},
        {"number": 2, "title": "Surgeon's journal", "box": "Box 22"},
        {"number": 3, "title": "Ice observations", "box": "Box 23"}
      ]},
      {"number": 3, "title": "HMS Skua, 1914-1916", "items": [
        {"number": 1, "title": "Deck log", "box": "Box 23"},
        {"number": 2, "title": "Signal log", "box": "Box 24"}
      ]}
    ]},
    {"code": "ADM 10", "title": "Admiralty: courts martial", "files": [
      {"number": 1, "title": "Mutiny in the Petrel, 1805", "items": [
        {"number": 1, "title": "Charges", "box": "Box 25"},
        {"number": 2, "title": "Minutes of evidence", "box": "Box 25"},
        {"number": 3, "title": "Sentence", "box": "Box 25"}
      ]},
      {"number": 2, "title": "Loss of the Gannet, 1957", "closed_until": "2033-01-01", "items": [
        {"number": 1, "title": "Board of inquiry", "box": "Box 26"},
        {"number": 2, "title": "Medical evidence", "box": "Box 26"}
      ]}
    ]},
    {"code": "RAIL 2", "title": "Northern Junction Railway", "files": [
      {"number": 1, "title": "Board minutes", "items": [
        {"number": 1, "title": "Minute book, 1846-1855", "box": "Box 31"},
        {"number": 2, "title": "Minute book, 1856-1865", "box": "Box 32"},
        {"number": 3, "title": "Minute book, 1866-1875", "box": "Box 33"},
        {"number": 4, "title": "Minute book, 1876-1885", "box": "Box 34"},
        {"number": 5, "title": "Minute book, 1886-1895", "box": "Box 35"},
        {"number": 6, "title": "Minute book, 1896-1905", "box": "Box 36"},
        {"number": 7, "title": "Minute book, 1906-1915", "box": "Box 37"},
        {"number": 8, "title": "Minute book, 1916-1925", "box": "Box 38"},
        {"number": 9, "title": "Minute book, 1926-1935", "box": "Box 39"},
        {"number": 10, "title": "Minute book, 1936-1945", "box": "Box 40"}
      ]},
      {"number": 2, "title": "Saltmarsh viaduct, 1872", "closed_until": "1923-01-01", "items": [
        {"number": 1, "title": "Contract drawings", "box": "Box 41"},
        {"number": 2, "title": "Inspector's report", "box": "Box 41"}
      ]}
    ]}
  ]
}
