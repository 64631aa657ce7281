{
  "type": "COMPONENT_SET",
  "name": "Button",
  "children": [
    {"name": "Size=Small, State=Rest, Theme=Light", "padding": 8,
     "children": [{"name": "Label", "color": "#111"}]},
    {"name": "Size=Small, State=Rest, Theme=Dark", "padding": 8,
     "children": [{"name": "Text", "color": "#FFF"}]},
    {"name": "Size=Small, State=Hover, Theme=Light", "padding": 8,
     "children": [{"name": "Label", "color": "#111"}]},
    {"name": "Size=Small, State=Hover, Theme=Dark", "padding": 8,
     "children": [{"name": "Label", "color": "#FFF"}]},
    {"name": "Size=Medium, State=Rest, Theme=Light", "padding": 12,
     "children": [{"name": "Label", "color": "#111"}]},
    {"name": "Size=Medium, State=Rest, Theme=Dark", "padding": 12,
     "children": [{"name": "Label", "color": "#FFF"}]},
    {"name": "Size=Medium, State=Hover, Theme=Light", "padding": 14,
     "children": [{"name": "Label", "color": "#111"}]},
    {"name": "Size=Medium, State=Hover, Theme=Dark", "padding": 12,
     "children": [{"name": "Label", "color": "#FFF"}]},
    {"name": "Size=Medium, State=Loading, Theme=Light", "padding": 12,
     "children": [{"name": "Label", "color": "#111"}]},
    {"name": "Size=Medium, State=Loading, Theme=Dark", "padding": 12,
     "children": [{"name": "Label", "color": "#FFF"}]},
    {"name": "Size=Large, State=Rest, Theme=Light", "padding": 16,
     "children": [{"name": "Label", "color": "#111"}]},
    {"name": "Size=Large, State=Rest, Theme=Dark", "padding": 16,
     "children": [{"name": "Label", "color": "#FFF"}]},
    {"name": "Size=Large, State=Hover, Theme=Light", "padding": 16,
     "children": [{"name": "Label", "color": "#111"}]},
    {"name": "Size=Large, State=Loading, Theme=Light", "padding": 16,
     "children": [{"name": "Label", "color": "#111"}]},
    {"name": "Size=Large, State=Loading, Theme=Dark", "padding": 16,
     "children": [{"name": "Label", "color": "#FFF"}]}
  ]
}
