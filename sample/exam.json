{
  "title": "Computing 101: midterm",
  "breaks": "5m",
  "outages": {
    "allowance": "10m",
    "max_each": "5m",
    "min_length": "15s",
    "causes": ["reboot", "sleep"],
    "keep": "never"
  },
  "students": {
    "ann": { "extra_percent": 50, "extra_breaks": "5m" },
    "bo": {}
  },
  "sections": [
    {
      "title": "Numbers",
      "time": "10m",
      "questions": [
        { "id": "bin-1", "topic": "binary", "points": 2, "text": "Write 13 in binary." },
        { "id": "hex-1", "topic": "hex", "points": 3, "text": "Write 0x2F in decimal." }
      ]
    },
    {
      "title": "Systems",
      "time": "20m",
      "questions": [
        { "id": "disk-1", "topic": "disks", "points": 10, "text": "Why can a power cut lose a file that was already written?" }
      ]
    }
  ],
  "spares": [
    { "id": "bin-2", "topic": "binary", "points": 2, "text": "Write 22 in binary." },
    { "id": "bin-3", "topic": "binary", "points": 2, "text": "Write 19 in binary." },
    { "id": "hex-2", "topic": "hex", "points": 3, "text": "Write 0x3C in decimal." },
    { "id": "disk-2", "topic": "disks", "points": 10, "text": "Why is a file saved under a new name, and then renamed?" }
  ]
}
