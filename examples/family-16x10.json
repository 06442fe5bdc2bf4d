{
  "shape": {
    "width": 16,
    "height": 10
  },
  "slides": [
    {
      "photo": "picnic",
      "version": "picnic-closer",
      "file": "2019/picnic.jpg",
      "crop": {
        "left": 0,
        "top": 0,
        "width": 3200,
        "height": 2000
      },
      "rotate": 0,
      "mirror": true,
      "borders": {
        "left": 0,
        "top": 0,
        "right": 0,
        "bottom": 0
      },
      "names": [
        "Bob",
        "Ann"
      ],
      "caption": "Bob, Ann"
    },
    {
      "photo": "stairs",
      "version": "stairs-upright",
      "file": "2021/stairs.jpg",
      "crop": {
        "left": 0,
        "top": 0,
        "width": 4000,
        "height": 3000
      },
      "rotate": 90,
      "mirror": false,
      "borders": {
        "left": 1700,
        "top": 0,
        "right": 1700,
        "bottom": 0
      },
      "names": [
        "Ann",
        "Cy"
      ],
      "caption": "Ann, Cy"
    }
  ]
}
