ян©уR