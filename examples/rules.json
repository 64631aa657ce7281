{"Button": {
  "depends": {"padding": ["Size"]},
  "accept": [{"what": "padding", "in": "Size=Medium, State=Hover", "found": 14}]}}
