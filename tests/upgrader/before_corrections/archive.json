{"history":[{"at":"1970-01-01T00:00:00.000Z","item":4,"effect":{"created":{"parent":0,"name":"early"}},"parent_path":"/"},{"at":"1970-01-02T00:00:00.000Z","item":1,"effect":{"created":{"parent":0,"name":"a"}},"parent_path":"/"},{"at":"1970-01-02T00:00:00.000Z","item":2,"effect":{"created":{"parent":0,"name":"b"}},"parent_path":"/"},{"at":"1970-01-02T00:00:00.000Z","item":3,"effect":{"created":{"parent":1,"name":"x"}},"parent_path":"/a"},{"at":"1970-01-04T00:00:00.000Z","item":1,"effect":{"renamed":"c"},"item_path":"/a"},{"at":"1970-01-05T00:00:00.000Z","item":1,"effect":{"moved":2},"item_path":"/c","parent_path":"/b"},{"at":"1970-01-06T00:00:00.000Z","item":3,"effect":{"moved":0},"item_path":"/b/c/x","parent_path":"/"},{"at":"1970-01-07T00:00:00.000Z","item":2,"effect":"removed","item_path":"/b"}]}