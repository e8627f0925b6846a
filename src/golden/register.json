{
  "prefix": "P",
  "first_page": 1,
  "installments": [
    {
      "first_page": 1,
      "approval": "b093c7e1ab73",
      "entries": [
        {
          "first_page": 1,
          "last_page": 2,
          "group": "8078728a8cf78c599934cac2fe7651fae104ff21ad0624f9a0cfe9b2c17de4b9",
          "document": {
            "id": "M",
            "original": {
              "path": "offer.txt",
              "digest": "347b7d159ad4c388b4bb28db3777e1dc5f3d2cf5ee5eb43519059f3794426e9f",
              "is_container": false
            },
            "decision": "release",
            "pages": 2,
            "reason": "",
            "encloses_restricted": false
          }
        },
        {
          "first_page": 3,
          "last_page": 5,
          "group": "8078728a8cf78c599934cac2fe7651fae104ff21ad0624f9a0cfe9b2c17de4b9",
          "document": {
            "id": "A",
            "parent": "M",
            "original": {
              "path": "prices.xls",
              "digest": "0386ac15804e52abd19abc2345d42da46f573b36412260e2a0bd187a84253fa3",
              "is_container": false
            },
            "decision": {
              "redact": {
                "path": "prices-r.pdf",
                "digest": "8bea73dd3dd600d638e39eb6426283ef6649bc45102982e6c0977390c7507aad",
                "is_container": false
              }
            },
            "pages": 3,
            "reason": "trade secret",
            "encloses_restricted": false
          }
        },
        {
          "first_page": 6,
          "last_page": 6,
          "group": "8078728a8cf78c599934cac2fe7651fae104ff21ad0624f9a0cfe9b2c17de4b9",
          "document": {
            "id": "B",
            "parent": "A",
            "original": {
              "path": "advice.doc",
              "digest": "dba35b7bebd7198fa33ea4419d66c7efe340e30c29e8bd70e9ca95ea71c44511",
              "is_container": false
            },
            "decision": "withhold",
            "pages": 40,
            "reason": "privileged",
            "encloses_restricted": false
          }
        },
        {
          "first_page": 7,
          "last_page": 7,
          "group": "8078728a8cf78c599934cac2fe7651fae104ff21ad0624f9a0cfe9b2c17de4b9",
          "document": {
            "id": "C",
            "parent": "M",
            "original": {
              "path": "memo.pdf",
              "digest": "aeff800a2caefaff904b0178b537216087c31159770b5004740049ae56844a9d",
              "is_container": false
            },
            "decision": "release",
            "pages": 1,
            "reason": "",
            "encloses_restricted": false
          }
        },
        {
          "first_page": 8,
          "last_page": 8,
          "group": "8078728a8cf78c599934cac2fe7651fae104ff21ad0624f9a0cfe9b2c17de4b9",
          "document": {
            "id": "D",
            "parent": "M",
            "original": {
              "path": "memo copy.pdf",
              "digest": "aeff800a2caefaff904b0178b537216087c31159770b5004740049ae56844a9d",
              "is_container": false
            },
            "decision": "release",
            "pages": 1,
            "reason": "",
            "encloses_restricted": false
          }
        },
        {
          "first_page": 9,
          "last_page": 9,
          "group": "9c1d87f75944b049902785a15e3eac75cfdca06a7fbdc2a27b7241d3faf42d04",
          "document": {
            "id": "N",
            "original": {
              "path": "memo.pdf",
              "digest": "aeff800a2caefaff904b0178b537216087c31159770b5004740049ae56844a9d",
              "is_container": false
            },
            "decision": "release",
            "pages": 1,
            "reason": "",
            "encloses_restricted": false
          }
        }
      ]
    }
  ],
  "held": [
    {
      "id": "Z",
      "original": {
        "path": "bundle.zip",
        "digest": "cd98c950d629c66548537b4ecd68dab3e8cf59974ba6e40df5a1a7354b39db5f",
        "is_container": true
      },
      "decision": "release",
      "pages": 1,
      "reason": "",
      "encloses_restricted": true
    },
    {
      "id": "Y",
      "parent": "Z",
      "original": {
        "path": "draft.doc",
        "digest": "765306e6ff5fa27c46a2fa650e20e35c2efd3eeda7cb2824026f704f40e5606b",
        "is_container": false
      },
      "decision": "withhold",
      "pages": 1,
      "reason": "",
      "encloses_restricted": false
    }
  ]
}
