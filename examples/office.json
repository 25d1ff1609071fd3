{"nodes": [
  {"path": "Acme", "kind": "group", "settings": {"screen_lock": "15 min", "wallpaper": "acme.png"}, "locks": {"disk_encryption": "on"}},
  {"path": "Acme/Berlin", "kind": "group", "settings": {"language": "de", "proxy": "proxy.berlin"}},
  {"path": "Acme/Berlin/Design", "kind": "group", "settings": {"wallpaper": "studio.png"}},
  {"path": "Acme/Berlin/Design/design-01", "kind": "computer", "settings": {"printer": "plotter"}},
  {"path": "Acme/Berlin/Design/design-02", "kind": "computer", "settings": {"printer": "plotter"}},
  {"path": "Acme/Berlin/Design/design-03", "kind": "computer", "settings": {"printer": "plotter", "disk_encryption": "off"}},
  {"path": "Acme/Berlin/Sales", "kind": "group", "settings": {"vpn": "always"}},
  {"path": "Acme/Berlin/Sales/sales-01", "kind": "computer", "settings": {"printer": "floor-2"}},
  {"path": "Acme/Berlin/Sales/sales-02", "kind": "computer", "settings": {"printer": "floor-2", "language": "en"}},
  {"path": "Acme/Berlin/Sales/sales-03", "kind": "computer", "settings": {"printer": "lobby"}},
  {"path": "Acme/London", "kind": "group", "settings": {"language": "en", "proxy": "proxy.london", "usb_storage": "read-only"}},
  {"path": "Acme/London/Finance", "kind": "group", "locks": {"screen_lock": "2 min", "usb_storage": "blocked"}},
  {"path": "Acme/London/Finance/finance-01", "kind": "computer"},
  {"path": "Acme/London/Finance/finance-02", "kind": "computer", "settings": {"screen_lock": "60 min"}},
  {"path": "Acme/London/reception", "kind": "computer", "settings": {"screen_lock": "15 min"}}
]}
