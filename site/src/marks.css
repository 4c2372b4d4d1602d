.badge.replied { height: auto; white-space: normal }
