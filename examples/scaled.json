{
  "type": "COMPONENT_SET",
  "name": "Button",
  "children": [
    {"name": "Size=Large, State=Hover", "padding": 12},
    {"name": "Size=Large, State=Pressed", "padding": 11.999999},
    {"name": "Size=Large, State=Rest", "padding": 12},
    {"name": "Size=Small, State=Hover", "padding": 8},
    {"name": "Size=Small, State=Pressed", "padding": 8},
    {"name": "Size=Small, State=Rest", "padding": 8.500001}
  ]
}
