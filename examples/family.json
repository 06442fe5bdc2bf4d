{
  "photos": [
    {
      "id": "picnic", "file": "2019/picnic.jpg", "width": 4000, "height": 3000,
      "details": {"title": "Picnic with Max"},
      "labels": [
        {"name": "Ann", "box": {"left": 400, "top": 500, "width": 500, "height": 600}},
        {"name": "Bob", "box": {"left": 1800, "top": 700, "width": 500, "height": 600}},
        {"name": "Max", "box": {"left": 3300, "top": 600, "width": 500, "height": 600}}
      ],
      "versions": [
        {
          "id": "picnic-closer",
          "edits": [
            {"crop": {"left": 0, "top": 0, "width": 3200, "height": 3000}},
            "mirror",
            {"adjust": "sepia"}
          ]
        }
      ]
    },
    {
      "id": "stairs", "file": "2021/stairs.jpg", "width": 4000, "height": 3000,
      "versions": [
        {
          "id": "stairs-upright",
          "edits": [{"rotate": 90}],
          "labels": [
            {"name": "Cy", "box": {"left": 1900, "top": 300, "width": 500, "height": 600}},
            {"name": "Ann", "box": {"left": 600, "top": 2900, "width": 500, "height": 600}}
          ]
        }
      ]
    },
    {"id": "receipt", "file": "2021/receipt.jpg", "width": 800, "height": 2000}
  ],
  "albums": [
    {
      "name": "Family", "items": ["picnic"],
      "albums": [{"name": "New house", "items": ["stairs", "picnic-closer"]}]
    }
  ]
}
