; Crypt + Store
+---+---+
|...S.$.|
+-/-+-S-+
