/* A finger that goes up or down scrolls the page, and one that goes sideways drags. */
div, input { touch-action: pan-y }
