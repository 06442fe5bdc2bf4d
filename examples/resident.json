{
  "people": [
    {"labels": ["Ann", "Mum"], "call": "you"},
    {"labels": ["Bob", "Robert Lee"], "call": "Bobby", "relation": "your son"}
  ]
}
