
933791913 16719 28 2 5585
