[
  {"name": "scout", "width": 2, "height": 170, "crouch": 100, "step": 35, "jump": 110},
  {"name": "brute", "width": 4, "height": 240, "crouch": 170, "step": 45, "jump": 80}
]
